// Keeps the logbook in the browser's storage, which other tabs share, and which may be full or
// damaged. saved_text.stet says what counts as damage, and logbook.stet how two logbooks are
// joined.
import storage
import widgets/toasts
import ./logbook { Entry, Logbook }
import ./saved_text { read_sound, salvage }

const storage_key = "logbook"

// Three slots share the key, since each has a job that the others can't do.
//
// Every save goes through this one, which first copies any damaged text to a key of its own. Its
// value is never listed, since a slot whose save has failed no longer follows the storage.
live writer = storage.slot(storage_key, Logbook {}, from_text: read_sound, shows_notice: false)

// This one refuses damaged text, and so goes on holding the last logbook that had no damage.
live strict_reader = storage.slot(storage_key, Logbook {}, from_text: read_sound)

// This one takes any text, and holds whatever dives can be found in it.
live lenient_reader = storage.slot(storage_key, Logbook {}, from_text: text => salvage(text))

pub live is_damaged = @strict_reader.is_unreadable

// If the text is damaged, the dives that this tab read earlier make up for any that have gone.
live saved_dives = if @is_damaged {
  @lenient_reader.value.adding_if_absent(@strict_reader.value)
} else {
  @strict_reader.value
}

// The dives that this tab has finished since it last managed to save.
var unsaved_dives = Logbook {}

// What the page lists, and what the next save writes.
pub live logbook = @saved_dives.adding_or_replacing(@unsaved_dives)

// Lists a finished dive, and saves it along with any that couldn't be saved before.
pub fn log(entry: Entry) {
  @unsaved_dives = @unsaved_dives.adding_or_replacing(Logbook { entries: [entry] })

  // This tab may not have heard of the latest save.
  read_again()
  write(@logbook)
  if @writer.has_failed { return warn_of_unsaved() }
  read_again()
  @unsaved_dives = Logbook {}
  warn_of_unsaved.stop()
}

fn read_again() {
  @strict_reader.read_again()
  @lenient_reader.read_again()
}

// A slot skips a save of the value that it holds, even if the stored text has since been damaged.
// Saving without the latest dive first makes it write.
fn write(take whole: Logbook) {
  if @is_damaged and @writer.value == whole {
    @writer.set(Logbook { entries: whole.entries[..whole.entries.size - 1] })
  }

  @writer.set(whole)
}

// The slot's own notice would come only for the first of several failures. A toast with a button
// goes when this is stopped, so there's never more than one.
action warn_of_unsaved() {
  restart if running

  notice = "Your changes couldn't be saved on this device."
  _ = await toasts.show_with_button(notice, "OK", kind: :error, duration: 0s)
}
