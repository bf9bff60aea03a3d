// Keeping the logbook in the browser, beside other tabs, damaged text and full storage.
import random
import test_tabs { BrowserTab, css, wait }
import ./helpers {
  arctic_9, dive_to_the_end, finish, listed_dives, logbook_text, monterey_32, ningaloo_93,
  open_game, slider_label, write_order,
}

with test_tabs

const warning = "Some saved dives couldn’t be read."

fn is_in_storage(tab: BrowserTab, text: Str) -> Bool {
  tab.stored_keys(:local).any(name => (tab.stored(:local, name) else "").contains(text))
}

fn says_unsaved(tab: BrowserTab) -> Bool {
  tab.has_text(css("body"), "Your changes couldn't be saved on this device.")
}

fn edit_saved_text(tab: BrowserTab, changes: [(Str, Str)]) -> Text {
  var text = tab.stored(:local, "logbook") else panic("nothing has been saved")
  for (before, after) in changes { text = text.replace(before, after) }
  tab.store(:local, "logbook", text)
  tab.reload()
  text
}

// Two tabs.

test "two tabs that dive at once are both logged" {
  (first, second) = (open_game(), open_game())
  write_order(second, "SFFO")
  for step in ["Release", "Skip to the break"] {
    first.click(step)
    second.click(step)
  }

  expect listed_dives(first) == ["SFFO 49 m", "SFO 32 m"]
}

test "two tabs that dive at once over a damaged logbook are both logged" {
  first = open_game(saved: logbook_text([arctic_9, monterey_32]))
  second = open_game("/?order=SFFO")
  write_order(first, "F")
  for step in ["Release", "Skip to the break"] {
    first.click(step)
    second.click(step)
  }

  for tab in [first, second] {
    expect listed_dives(tab) == ["SFFO 49 m", "SFO 32 m", "F 21 m"]
  }

  expect is_in_storage(first, arctic_9)
}

test "another tab's later length replaces this tab's, even beside a damaged entry" {
  tab = open_game(saved: logbook_text([monterey_32.replace("32", "50")]))
  tab.store(:local, "logbook", logbook_text([arctic_9, monterey_32]))
  expect listed_dives(tab) == ["SFO 32 m"]
}

// Damaged text.

test "there's no warning of an empty or missing logbook" {
  set_time_limit(120s)
  saved: Text? = each(some(`{"entries":[]}`), some("\{}"), some(""), none)
  tab = open_game(saved: saved)
  tab.click("Logbook")
  expect tab.is_visible("No dive has ended here yet.") and not tab.is_visible(warning)
}

test "an entry that can't be read costs only itself, and the logbook warns of it" {
  set_time_limit(120s)
  bad_entry = each(
    arctic_9,
    `{"sea":"monterey","order":[],"meters":5}`,
    `{"sea":"gulf","order":["feeder"]}`,
    "null",
    "",
  )
  entries: List<Text> = [monterey_32, bad_entry, ningaloo_93]
  tab = open_game(saved: logbook_text(entries.filter(entry => entry != "")))
  for (sea, dives, trophies) in [
    ("Ningaloo Deep", "SSFFSS 93 m", 5),
    ("Gulf Stream", "", 0),
    ("Monterey Canyon", "SFO 32 m", 2),
  ] {
    expect listed_dives(tab, sea: sea).join(", ") == dives and tab.count(css(".won")) == trophies
    expect tab.is_visible(warning) == (bad_entry != "")
  }

  expect tab.is_visible("Your record here is 32 m.")
  finish(tab, "F")
  tab.reload()
  expect listed_dives(tab, sea: "Monterey Canyon") == ["SFO 32 m", "F 21 m"]
  expect listed_dives(tab, sea: "Ningaloo Deep") == ["SSFFSS 93 m"]
  expect is_in_storage(tab, bad_entry)
}

test "a logbook that can't be read at all is warned of, and stays in storage" {
  damaged = `{"entries":[{"sea":"mon`
  tab = open_game(saved: damaged)
  expect listed_dives(tab) == [] and tab.is_visible(warning)
  dive_to_the_end(tab)
  tab.reload()
  expect listed_dives(tab) == ["SFO 32 m"] and is_in_storage(tab, damaged)
}

test "a logbook whose list has the wrong name is damaged, and loses no dive" {
  set_time_limit(120s)
  tab = open_game()
  for letters in ["SFO", "F"] { finish(tab, letters) }
  damaged = edit_saved_text(tab, [("entries", "entriez")])
  expect listed_dives(tab) == ["SFO 32 m", "F 21 m"] and tab.is_visible(warning)
  finish(tab, "SFFO")
  tab.reload()
  expect listed_dives(tab) == ["SFFO 49 m", "SFO 32 m", "F 21 m"]
  expect not tab.is_visible(warning) and tab.stored(:local, "logbook.unread") == damaged
}

test "a saved length under the founders' 4 m makes its entry unreadable" {
  set_time_limit(120s)
  tab = open_game()
  for letters in ["SFO", "F", "SSF"] { finish(tab, letters) }
  _ = edit_saved_text(tab, [(":21", each(":-4", ":3")), (":43", ":4")])
  expect listed_dives(tab) == ["SFO 32 m", "SSF 4 m"] and tab.is_visible(warning)
}

test "each damaged text is copied to a key of its own" {
  set_time_limit(120s)
  tab = open_game()
  finish(tab, "SFO")
  first = edit_saved_text(tab, [("}]}", "}]}x")])
  finish(tab, "F")
  second = edit_saved_text(tab, [("}]}", "}]}y")])
  expect listed_dives(tab) == ["SFO 32 m", "F 21 m"] and tab.is_visible(warning)
  finish(tab, "SSF")
  tab.reload()
  expect listed_dives(tab) == ["SSF 43 m", "SFO 32 m", "F 21 m"]
  expect not tab.is_visible(warning)
  expect tab.stored(:local, "logbook.unread") == first and first.ends_with("x")
  expect tab.stored(:local, "logbook.unread.2") == second and second.ends_with("y")
}

type Arrival = before_opening | from_another_tab | unheard

test "no good dive or damaged text is lost, whenever the damage comes and however often" {
  set_time_limit(120s)
  arrival = each(Arrival.all)
  tab = open_game(saved: logbook_text([monterey_32]))
  var damaged = List<Text>()
  for (bad_entry, letters) in [(arctic_9, "SFO"), (`{"sea":"gu`, "F")] {
    damaged.push(logbook_text([monterey_32, bad_entry, ningaloo_93]))
    tab.store(:local, "logbook", damaged[damaged.size - 1], is_heard: arrival != :unheard)
    if arrival == :before_opening { tab.reload() }
    if arrival != :unheard {
      expect listed_dives(tab, sea: "Ningaloo Deep") == ["SSFFSS 93 m"] and tab.is_visible(warning)
    }

    tab.click("Monterey Canyon")
    finish(tab, letters)
    tab.reload()
    expect listed_dives(tab, sea: "Ningaloo Deep") == ["SSFFSS 93 m"]
      and not tab.is_visible(warning)
  }

  expect listed_dives(tab, sea: "Monterey Canyon") == ["SFO 32 m", "F 21 m"]
  expect damaged.all(text => is_in_storage(tab, text))
}

test "an open tab keeps the dives that it has read, if the saved logbook is then ruined" {
  tab = open_game(saved: logbook_text([monterey_32, ningaloo_93]))
  tab.store(:local, "logbook", "ruined")
  expect listed_dives(tab, sea: "Monterey Canyon") == ["SFO 32 m"] and tab.is_visible(warning)

  // This dive is one that's listed already, so the logbook is saved with nothing new in it.
  dive_to_the_end(tab)
  tab.reload()
  expect listed_dives(tab, sea: "Ningaloo Deep") == ["SSFFSS 93 m"] and is_in_storage(tab, "ruined")
}

test "repeating the latest dive saves it, if the saved logbook has been ruined since" {
  tab = open_game(saved: logbook_text([ningaloo_93, monterey_32]))
  tab.store(:local, "logbook", "ruined")
  dive_to_the_end(tab)
  tab.reload()
  expect listed_dives(tab, sea: "Monterey Canyon") == ["SFO 32 m"] and not tab.is_visible(warning)
  expect listed_dives(tab, sea: "Ningaloo Deep") == ["SSFFSS 93 m"] and is_in_storage(tab, "ruined")
}

// Full storage.

test "a damaged logbook or a full disk doesn't spoil a dive" {
  tab = open_game()
  tab.store(:local, "logbook", `{"entries":[{"sea":"monterey","order":[],"meters":5}]}`)
  tab.set_storage_full(each(false, true))
  dive_to_the_end(tab)
  expect tab.is_visible("32 m, longer than a blue whale")
}

test "a full disk loses nothing from a damaged logbook, and new dives are saved once there's room" {
  damaged = logbook_text([monterey_32.replace("32", "50"), arctic_9, ningaloo_93])
  tab = open_game(saved: damaged)
  tab.set_storage_full(true)
  dive_to_the_end(tab)
  expect listed_dives(tab, sea: "Monterey Canyon") == ["SFO 32 m"]
  expect tab.stored(:local, "logbook") == damaged
  tab.set_storage_full(false)
  finish(tab, "F")
  tab.reload()
  expect listed_dives(tab, sea: "Monterey Canyon") == ["SFO 32 m", "F 21 m"]
  expect listed_dives(tab, sea: "Ningaloo Deep") == ["SSFFSS 93 m"] and is_in_storage(tab, damaged)
}

test "dives that can't be saved bring one notice, and are listed and opened until a reload" {
  set_time_limit(120s)
  tab = open_game()
  finish(tab, "SSF")
  tab.set_storage_full(true)
  for letters in ["SFO", "SFFO"] { finish(tab, letters) }
  wait(1s)
  expect says_unsaved(tab) and tab.count("OK") == 1
  tab.click("OK")
  wait(1s)
  expect not says_unsaved(tab)
  expect listed_dives(tab) == ["SFFO 49 m", "SSF 43 m", "SFO 32 m"]
  tab.click("Open SFO")
  expect slider_label(tab) == "Beat 695 of 695"
  tab.click("Clear")
  expect tab.is_visible("Your record here is 49 m.")
  tab.reload()
  tab.click("Clear")
  expect listed_dives(tab) == ["SSF 43 m"]
  expect tab.is_visible("Your record here is 43 m.")
}

// Saves SSF, and then fails to save SFO. The storage is left full.
fn open_after_failed_save() -> BrowserTab {
  tab = open_game()
  finish(tab, "SSF")
  tab.set_storage_full(true)
  finish(tab, "SFO")
  expect says_unsaved(tab)
  tab.click("Dismiss")
  wait(1s)
  expect not says_unsaved(tab)
  tab
}

test "once there's room after a failed save, the next dive's save keeps both tabs' dives" {
  set_time_limit(120s)
  first = open_after_failed_save()
  first.set_storage_full(false)
  second = open_game()
  finish(second, "F")
  second.close()
  finish(first, "SFOFFF")
  expect listed_dives(first) == ["SFOFFF 61 m", "SSF 43 m", "SFO 32 m", "F 21 m"]
  first.reload()
  expect listed_dives(first) == ["SFOFFF 61 m", "SSF 43 m", "SFO 32 m", "F 21 m"]
  expect first.is_visible("Your record here is 61 m.")
}

test "a second dive that can't be saved brings the notice back, and a save takes it away" {
  set_time_limit(120s)
  tab = open_after_failed_save()
  finish(tab, "SFFO")
  wait(1s)
  expect says_unsaved(tab)
  tab.set_storage_full(false)
  finish(tab, "F")
  wait(1s)
  expect not says_unsaved(tab)
  tab.reload()
  expect listed_dives(tab) == ["SFFO 49 m", "SSF 43 m", "SFO 32 m", "F 21 m"]
}

// All of those together.

// The model is the dives that are safe, and those that each tab has said it couldn't save.
test "a listed dive survives a reload unless the page said so, whatever two tabs do" {
  set_time_limit(180s)
  var dice = random.new(each(1, 2, 3, 4))
  tabs = [open_game(saved: logbook_text([monterey_32])), open_game()]
  orders = ["S", "F", "O", "SS", "SO", "FO", "OF", "OO"]
  var safe: List<Text> = ["SFO"], unsaved = List.filled(2, List<Text>())
  var has_damage = false, damaged_texts = List<Text>()
  for _ in 0..14 {
    who = dice.below(2)
    tab = tabs[who]
    match dice.below(8) {
      0 => {
        tab.reload()
        unsaved[who].clear()
      }
      1 => if not has_damage {
        saved = tab.stored(:local, "logbook") else panic("the logbook has gone")
        damaged_texts.push(saved + ",")
        tab.store(:local, "logbook", saved + ",")
        has_damage = true
      }
      else => {
        (letters, is_full) = (orders[dice.below(orders.size)], dice.below(2) == 0)
        tab.set_storage_full(is_full)
        finish(tab, letters)
        tab.set_storage_full(false)
        unsaved[who].push(letters)
        expect says_unsaved(tab) == is_full
        if is_full {
          tab.click("Dismiss")
        } else {
          safe.append(replace(edit unsaved[who], []))
          has_damage = false
        }
      }
    }

    wait(500ms)
    for index, other in tabs {
      expect listed_dives(other).map(row => Text(row.cut(' ').0)).sorted()
        == Set.of(safe + unsaved[index]).keys().sorted()
      expect other.is_visible(warning) == has_damage and not says_unsaved(other)
    }
  }

  expect damaged_texts.all(text => is_in_storage(tabs[0], text))
}
