// Every sale so far. Pointing at one, or giving it the focus, lights up its patch in the picture.
import fields
import extra/data_table
import ../rules/harvest { Farmer, Harvest, count_owned }
import ./session

// `patch` is the harvest's place in the game's list, which also has those of bare land.
data Sale { patch: Int, cutter: Text, poppy: Int, cornflower: Int }
Sale is fields.Fields

const columns = [
  data_table.column("cutter", "Sale cut by", sortable: false, width: 116),
  data_table.column("poppy", "Poppy", sortable: false, width: 110, numeric: true),
  data_table.column("cornflower", "Cornflower", sortable: false, width: 110, numeric: true),
]

pub var lit_patch: Int? = none

pub live has_sales = not @sales.is_empty()
live sales = newest_first(session.game.harvests)

// The rows shift or go when the harvests change, and the pointer isn't told that it has left one.
task put_out_light {
  restart on session.game.harvests.size

  @lit_patch = none
}

fn newest_first(harvests: [Harvest]) -> List<Sale> {
  var found = List<Sale>()
  for patch, harvest in reverse harvests {
    if harvest.sheaves.is_empty() { continue }
    cutter = harvest.cutter.map(farmer => farmer.label) else "Nobody"
    found.push(Sale {
      patch,
      cutter,
      poppy: harvest.pay(:poppy),
      cornflower: harvest.pay(:cornflower),
    })
  }

  found
}

pub view Ledger() {
  live table = data_table.table(@sales, sale => "{sale.patch}", columns, is_paged: false)

  <data_table.Table
    table={@table}
    label="Sales"
    cards={false}
    class="ledger"
    on.pointerleave={@lit_patch = none}
  >
    view row(index, row) {
      <data_table.TableRow
        table={@table}
        index={index}
        row={row}
        cell={Cell}
        tabindex="0"
        on.pointerenter={@lit_patch = row.record.patch}
        on.focus={@lit_patch = row.record.patch}
        on.blur={@lit_patch = none}
      />
    }
  </data_table.Table>
}

view Cell(sale: Sale, field: Text) {
  harvest = session.game.harvests.get(sale.patch) else return

  if Farmer.from_name(field) is some(farmer) {
    <Takings harvest={harvest} farmer={farmer}/>
  } else {
    <span class={harvest.cutter?.name else "nobody"}><i class="token"></i>{sale.cutter}</span>
  }
}

view Takings(harvest: Harvest, farmer: Farmer) {
  count = count_owned(harvest.sheaves, farmer)

  <span class="takings {farmer.name}">
    if count == 0 {
      "–"
    } else {
      <small>"{count} × {harvest.rate(farmer)} = "</small>
      <b>"{harvest.pay(farmer)}"</b>
    }
  </span>
}
