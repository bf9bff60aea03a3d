// Says how a dive ended, and what might do better.
import icons { Icon }
import widgets/toasts
import ../link { link_to }
import ../advice { Advice, advise }
import ../dive { Dive }
import ../landmarks { outgrown }
import ../order { Kind }
import ../sea { Layer }

pub view Verdict(dive: Dive) {
  first_lost = dive.colony.break_at else return
  meters = dive.colony.meters()

  <section class="verdict">
    <header>
      <Letters kinds={dive.colony.order}/>
      <span class="muted">{dive.sea.label}</span>
      <button
        class="ghost small icon"
        aria-label="Copy a link to this dive"
        data-tip="Copy a link to this dive"
        on.click={copy_link(link_to(dive.sea, dive.colony.order))}
      >
        <Icon name={icons.link}/>
      </button>
    </header>
    <h2>
      match outgrown(meters) {
        some(landmark) => "{meters} m, longer than {landmark.title}"
        none => "{meters} m, no longer than a giant squid"
      }
    </h2>
    <p class="muted">
      if first_lost == 0 {
        "Hunger reached the head, and all {meters} members were lost."
      } else {
        "It broke {first_lost} m from the head, and lost {meters - first_lost} members."
      }
    </p>
    <p class="advice">{wording(advise(dive))}</p>
  </section>
}

action copy_link(link: Text) {
  skip if running

  if await Clipboard.write(link) {
    toasts.show("Link copied.", kind: :success)
  } else {
    toasts.show("This browser wouldn’t copy the link, which is {link}", kind: :error, duration: 0s)
  }
}

// An order in brief, as a row of colored letters.
pub view Letters(kinds: [Kind]) {
  <span class="letters" role="img" aria-label={kinds.map(kind => kind.name).join(", ")}>
    for turn, kind in kinds key turn { <span class="{kind.name}">{kind.letter}</span> }
  </span>
}

fn wording(advice: Advice) -> Text {
  match advice {
    :add_feeder => "Nothing in your order catches food. Add a feeder."
    :reach(layer) =>
      "Nothing in your order fishes the {layer.name} layer. Put a feeder {position_for(layer)}."
    :close_gap(members) =>
      "Food had to cross {members} members with no feeder among them. Try a shorter gap."
    :fish_more(layer) =>
      "Plenty got away in the {layer.name} layer. Try more feeders {position_for(layer)}."
    :swim_faster => "Prey came too slowly. Swimmers in a row, or fewer tentacles, would bring more."
    :fine_tune => "That’s a fast colony that wastes little. Try adding or moving just one member."
  }
}

table position_for(layer: Layer) -> Str {
  :upper  => "next to a float"
  :middle => "two places from the nearest float"
  :deep   => "three or more places from every float"
}
