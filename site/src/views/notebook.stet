// The panel beside the sea.
import widgets/tabs
import ../game
import ./guide { Guide }
import ./records { Records }
import ./report { Report }

table Leaf | label: Str {
  guide    | "Field guide"
  report   | "Dive report"
  records  | "Logbook"
}

var leaf = Leaf.guide

// The report comes to the front when a dive starts, and again when it ends.
task turn_to_report {
  restart on game.is_diving

  if game.recording is not none { @leaf = :report }
}

pub view Notebook() {
  <aside class="notebook">
    <tabs.Tabs
      id="notebook"
      aria-label="Notebook"
      items={Leaf.all}
      selected={@leaf}
      on.select={@leaf = value}
    >
      view label(item) { {item.label} }
    </tabs.Tabs>
    <tabs.Panel id="notebook" class="leaf">
      match @leaf {
        :guide => <Guide/>
        :report => <Report/>
        :records => <Records on.open={@leaf = :report}/>
      }
    </tabs.Panel>
  </aside>
}
