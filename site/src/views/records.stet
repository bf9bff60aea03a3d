// The logbook's page for the chosen sea.
import fields
import icons { Icon }
import extra/data_table
import ../game
import ../landmarks { Landmark }
import ../order { Order, spell }
import ../saving
import ./verdict { Letters }

pub data Row { kinds: Order, meters: Int }
pub Row is fields.Fields

pub view Records(on.open) {
  live rows = saving.logbook.entries_in(game.sea)
    .map(entry => Row { kinds: entry.order, meters: entry.meters })
  live columns = [
    data_table.column("order", "Order", width: 208, has_data: false),
    data_table.column("meters", "Length", width: 88),
  ]
  live table = data_table.table(
    @rows,
    row => spell(row.kinds),
    @columns,
    default_sort: "-meters",
    is_paged: false,
  )

  if saving.is_damaged {
    <p class="alert warning">"Some saved dives couldn’t be read."</p>
  }
  <h3>"Outgrown in {game.sea.label}"</h3>
  <Trophies longest={saving.logbook.longest_in(game.sea) else 0}/>
  <data_table.Table
    table={@table}
    label="Dives"
    empty="No dive has ended here yet."
    cards={false}
    style.max-height="24rem"
  >
    view cell(row, field) {
      match field {
        "order" => <OrderCell order={row.kinds} on.open={on.open()}/>
        else => <span class="meters">"{row.meters} m"</span>
      }
    }
  </data_table.Table>
}

// The buttons go under the letters, since a long order leaves no room beside them.
view OrderCell(order: Order, on.open) {
  fn open() {
    game.open(order)
    on.open()
  }

  <div class="order">
    <Letters kinds={order}/>
    if game.is_rival(order) { <span class="rival">"Rival"</span> }
  </div>
  <div class="buttons">
    <button
      class="small"
      aria-label="Use {spell(order)}"
      disabled={game.is_diving}
      on.click={game.rewrite(order)}
    >
      "Use"
    </button>
    <button
      class="small"
      aria-label="Open {spell(order)}"
      disabled={game.is_diving}
      on.click={open()}
    >
      "Open"
    </button>
    <button
      class="small"
      aria-label="Compare {spell(order)}"
      aria-pressed={game.is_rival(order)}
      on.click={game.toggle_rival(order)}
    >
      "Compare"
    </button>
  </div>
}

view Trophies(longest: Int) {
  <ul>
    for landmark in Landmark.all {
      is_won = longest > landmark.meters
      <li class.won={is_won}>
        if is_won {
          <Icon name={icons.circle_check} aria-label="Outgrown"/>
        } else {
          <Icon name={icons.circle_dashed}/>
        }
        <span>{landmark.title}</span>
        "{landmark.meters} m"
      </li>
    }
  </ul>
}
