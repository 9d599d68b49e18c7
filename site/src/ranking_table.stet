// The prospect list itself.
import fields
import icons { Icon }
import locale
import extra/data_table { DataTable, column }
import ../../src/losses { Loss }
import ../../src/prospects { Chance, Prospect }
import ./figures { percent }
import ./pursuit { StageBadge, stage_column }

// The search reads all that's inside a column's field, and a chance has its trip's id and a count
// of rivals. So that column goes by `lanes`.
data Row { prospect: Prospect, lanes: Text }

Row is fields.Fields

pub view RankingTable(ranked: List<Prospect>) {
  live rows = ranked.map(it => Row {
    prospect: it,
    lanes: it.chances.map(chance => chance.lane.text()).join(" "),
  })

  live most_miles = max(1, ranked.first()?.miles else 0)
  live columns = [
    column("prospect.name", "Shipper", cell_class: "wrap"),
    column("prospect.miles", "Miles a week", cell_class: "card-top"),
    column("lanes", "Would fill", sortable: false, cell_class: "wrap"),
    stage_column("prospect.pursuit.stage"),
    column("prospect.owner", "Salesperson", filter: true),
  ]
  live table =
    data_table.table(@rows, row => row.prospect.id, @columns, default_sort: "-prospect.miles")

  <DataTable
    table={@table}
    label="Prospects"
    empty="No prospects yet. Add a shipper and its regular loads, and it's ranked here."
  >
    view cell(row, field) {
      prospect = row.prospect
      match field {
        "prospect.name" => <Name prospect={prospect}/>
        "prospect.miles" => <MilesBar miles={prospect.miles} most={@most_miles}/>
        "lanes" => <Chances chances={prospect.chances}/>
        "prospect.pursuit.stage" => <StageBadge stage={prospect.pursuit.stage}/>
        else => "{@table.cell_text(row, field)}"
      }
    }
  </DataTable>
}

view Name(prospect: Prospect) {
  <div class="who">
    <span class="place" class.unplaced={prospect.place is none}>
      if prospect.place is some(place) { "{place}" } else { "–" }
    </span>
    <div>
      <a class="row-link" href="/shippers/{prospect.id}">{prospect.name}</a>
      if prospect.loss is some(loss) {
        <small class="loss">
          <Icon name={icons.trending_down}/>{explain(loss, prospect.place)}
        </small>
      }
    </div>
  </div>
}

fn explain(loss: Loss, place: Int?) -> Text {
  lost = "Lost {loss.miles.with_commas()} mi to {locale.list(loss.buyers)}"
  was = loss.was_place else return lost
  if place is some(now) and now <= was { lost } else { "Was #{was}. {lost}" }
}

view MilesBar(miles: Int, most: Int) {
  <div class="miles">
    <strong>{miles.with_commas()}</strong>
    <span class="bar wide-only" aria-hidden="true">
      <span style.width="{percent(miles, F64(most))}%"></span>
    </span>
  </div>
}

view Chances(chances: List<Chance>) {
  if chances.is_empty() { <span class="muted">"No open trip fits"</span> }
  for chance in chances {
    <div class="chance">
      <b>{chance.lane.weekday.short}</b>
      <span>
        " {chance.lane.route.text()} "
        if chance.rivals > 0 {
          <span class="badge warning">{chance.rivals.with_noun("rival", "rivals")}</span>
        }
      </span>
    </div>
  }
}
