// The rules, as a player needs them.
import ../colony { bud_cost }
import ../order { Kind }
import ./portrait { Portrait }

pub view Guide() {
  <p>
    "A siphonophore is a chain of specialized bodies that live as one animal. "
    <b>"Write the order in which they bud, and release it."</b>
  </p>
  for kind in Kind.all {
    <article class="{kind.name}">
      <Portrait kind={kind}/>
      <div>
        <h3>"{kind.label} " <small>"eats 1 unit in {kind.beats_per_meal} beats"</small></h3>
        <p>{job_of(kind)}</p>
      </div>
    </article>
  }
  <p>
    <b class="food">"Food"</b>
    " passes only between neighbors, from fuller to emptier. The last member pays {bud_cost} units to bud the next, which adds a meter."
  </p>
  <p>
    <b class="hunger">"Hunger"</b>
    " turns a member red. When three in a row are starving, the stem breaks. The swarm thins with time, so every colony breaks in the end."
  </p>
}

table job_of(kind: Kind) -> Str {
  :swimmer => "Drives the colony through more prey. It pulls double when it’s right behind another swimmer."
  :feeder  => "Catches prey, but its tentacle drags. Next to a float it fishes the upper layer, two away the middle, and any farther the deep."
  :float   => "Holds up the stem, and is the cheapest way to be long."
}
