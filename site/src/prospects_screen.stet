// The first screen ranks shippers by the empty miles that they would remove.
import icons { Icon }
import locale
import extra/data_table { DataTable, column }
import ../../src/losses { Loss }
import ../../src/prospects { Chance, Prospect, Totals }
import ../../src/sample
import ../../src/shippers { ListedShipper }
import ./layout { Shell }
import ./pursuit { StageBadge, stage_column }
import ./shipper_forms { AddShipperButton }

view ProspectsScreen() at "/" in Shell {
  live list = await Server.prospects.list()
  live to_call = await Server.shippers.to_call()
  live is_sample_offered = await Server.sample.is_offered()

  <title>"Prospects"</title>
  <header>
    <hgroup>
      <h1>"Prospects"</h1>
      <p>"Ranked by the empty miles a week that each would remove if it signed next."</p>
    </hgroup>
    <AddShipperButton/>
  </header>
  if @is_sample_offered {
    <div class="alert row">
      <p>"Just trying this out? Start with some made-up trips and shippers."</p>
      <button class="end" on.click={await Server.sample.load()}>"Load a sample carrier"</button>
    </div>
  }
  <Figures totals={@list.totals}/>
  if not @to_call.is_empty() { <CallsDue due={@to_call}/> }
  <Ranking ranked={@list.prospects}/>
}

view Figures(totals: Totals) {
  <dl class="stats">
    <div><dt>"Empty miles a week"</dt><dd>{totals.empty.with_commas()}</dd></div>
    <div><dt>"Prospects could fill"</dt><dd>{totals.reachable.with_commas()}</dd></div>
    <div><dt>"Filled so far"</dt><dd>{totals.filled.with_commas()}</dd></div>
    <div><dt>"Earned a week on the way home"</dt><dd>"${totals.dollars.with_commas()}"</dd></div>
  </dl>
}

view CallsDue(due: List<ListedShipper>) {
  <aside class="due">
    <h2><Icon name={icons.phone}/>"Your calls for today"</h2>
    for shipper in due {
      <a href="/shippers/{shipper.id}">
        <strong>{shipper.details.name}</strong>
        <small>"{shipper.details.contact} {shipper.details.phone}"</small>
      </a>
    }
  </aside>
}

view Ranking(ranked: List<Prospect>) {
  live most_miles = max(1, ranked.first()?.miles else 0)
  live columns = [
    column("name", "Shipper", cell_class: "wrap"),
    column("miles", "Miles a week", cell_class: "card-top"),
    column("chances", "Trips it would fill", sortable: false, cell_class: "wrap"),
    stage_column(),
    column("owner", "Salesperson", filter: true),
  ]
  live table = data_table.table(ranked, prospect => prospect.id, @columns, default_sort: "-miles")

  <DataTable
    table={@table}
    label="Prospects"
    empty="No prospects yet. Add a shipper and its regular loads, and it's ranked here."
  >
    view cell(prospect, field) {
      match field {
        "name" => <Name prospect={prospect}/>
        "miles" => <MilesBar miles={prospect.miles} most={@most_miles}/>
        "chances" => <Chances chances={prospect.chances}/>
        "pursuit.stage" => <StageBadge stage={prospect.pursuit.stage}/>
        else => "{@table.cell_text(prospect, field)}"
      }
    }
  </DataTable>
}

view Name(prospect: Prospect) {
  <div class="who">
    <span class="place" class.unplaced={prospect.place is none}>
      if prospect.place is some(place) { "{place}" } else { "–" }
    </span>
    <div>
      <a class="row-link" href="/shippers/{prospect.id}">{prospect.name}</a>
      if prospect.loss is some(loss) {
        <small class="loss">
          <Icon name={icons.trending_down}/>{explain(loss, prospect.place)}
        </small>
      }
    </div>
  </div>
}

fn explain(loss: Loss, place: Int?) -> Text {
  lost = "Lost {loss.miles.with_commas()} mi to {locale.list(loss.buyers)}"
  was = loss.was_place else return lost
  if place is some(now) and now <= was { lost } else { "Was #{was}. {lost}" }
}

view MilesBar(miles: Int, most: Int) {
  <div class="miles">
    <strong>{miles.with_commas()}</strong>
    <span class="bar" aria-hidden="true"><span style.width="{100 * miles / most}%"></span></span>
  </div>
}

view Chances(chances: List<Chance>) {
  if chances.is_empty() { <span class="muted">"No open trip fits"</span> }
  for chance in chances {
    <div class="chance">
      <b>{chance.lane.weekday.short}</b>
      " {chance.lane.route.text()} "
      if chance.rivals > 0 {
        <span class="badge warning">{chance.rivals.with_noun("rival", "rivals")}</span>
      }
    </div>
  }
}
