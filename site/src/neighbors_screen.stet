// Every other household in the community, with its spares and its shortages.
import avatar { Avatar }
import fields
import extra/data_table { column }
import ../../share/terms { Lot }
import ../../src/households
import ../../src/neighbors { Neighbor }
import ./food_views { LotBadges }
import ./layout { Shell }

// The table searches text, so each row has its foods' names.
data NeighborRow { name: Text, spares: Text, shortages: Text, neighbor: Neighbor }

NeighborRow is fields.Fields

fn NeighborRow.new(neighbor: Neighbor) -> NeighborRow {
  NeighborRow {
    name: neighbor.name,
    spares: food_names(neighbor.listing.spares),
    shortages: food_names(neighbor.listing.shortages),
    neighbor,
  }
}

fn food_names(lots: [Lot]) -> Text { lots.map(lot => lot.food.noun()).join(" ") }

view NeighborsScreen() at "/neighbors" in Shell {
  live profile = await Server.households.mine()
  live everyone = await Server.neighbors.list()

  <title>"Neighbors"</title>
  <header>
    <hgroup>
      <h1>"Neighbors in {@profile.community}"</h1>
      <p>
        "The packages that each household can spare or is short of. They see the same of yours. "
        "Someone who watches yours for some weeks may be able to work out how much you have and eat."
      </p>
    </hgroup>
  </header>
  if @everyone.is_empty() {
    <div class="empty">
      <h2>"You're the first here"</h2>
      <p>
        "Tell your neighbors about this site. They'll be listed once they choose {@profile.community}."
      </p>
    </div>
  } else {
    <NeighborTable rows={@everyone.map(it => NeighborRow(it))}/>
  }
}

view NeighborTable(rows: List<NeighborRow>) {
  live columns = [
    column("name", "Household", width: 280),
    column("spares", "Can spare", sortable: false, cell_class: "wrap"),
    column("shortages", "Short of", sortable: false, cell_class: "wrap"),
    data_table.actions_column("Actions", width: 88),
  ]
  live table = data_table.table(rows, row => row.neighbor.id, @columns, default_sort: "name")

  <data_table.Search table={@table} label="Find a food or name"/>
  <data_table.Table table={@table} label="Neighbors" class="in-pane">
    view cell(row, field) {
      match field {
        "spares" => <LotBadges lots={row.neighbor.listing.spares} tone="success"/>
        "shortages" => <LotBadges lots={row.neighbor.listing.shortages} tone="danger"/>
        "actions" => <a
          class="button small"
          href="/neighbors/{row.neighbor.id}"
          aria-label="Trade with {row.name}"
        >
          "Trade"
        </a>
        else => <div class="with-icon"><Avatar name={row.name}/><b>{row.name}</b></div>
      }
    }
  </data_table.Table>
  if rows.size > 10 { <data_table.Footer table={@table}/> }
}
