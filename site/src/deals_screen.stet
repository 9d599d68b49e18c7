// Every trip that's sold, with those that need a decision first.
import locale
import extra/data_table { DataTable, FilterOption, column }
import ../../share/statuses { DealStatus }
import ../../src/deals { ListedDeal }
import ../../src/history
import ./history_list { HistoryList }
import ./layout { Shell }
import ./terms_fields { per_mile }

view DealsScreen(before: Text = "") at "/deals" in Shell {
  live all = await Server.deals.list()
  live events = await Server.history.latest(before)

  <title>"Deals"</title>
  <header>
    <hgroup>
      <h1>"Deals"</h1><p>"The trips that now come home loaded. Open one to change it."</p>
    </hgroup>
  </header>
  <DealTable all={@all}/>
  <section>
    <h2>"History"</h2>
    <HistoryList entries={@events.entries} shows_lanes={true}/>
    <nav class="row" aria-label="Pages of the history">
      if not before.is_empty() { <a href="/deals">"Newest"</a> }
      if @events.older is some(cursor) { <a class="end" href="/deals?before={cursor}">"Older"</a> }
    </nav>
  </section>
}

view DealTable(all: List<ListedDeal>) {
  live statuses =
    DealStatus.all.map(status => FilterOption { value: status.name, label: status.label })
  live columns = [
    column("shipper", "Shipper"),
    column("status", "Status", options: @statuses, cell_class: "card-top"),
    column("lane.route.from", "Trip", also_shows: [
      "lane.route.to", "lane.weekday", "lane.trailer", "haul.route.from", "haul.route.to",
    ]),
    column("miles", "Miles"),
    column("deal.terms.rate", "Rate"),
    column("seller", "Sold by", filter: true),
  ]
  live table =
    data_table.table(all, listed => listed.deal.trip_id, @columns, default_sort: "status")

  <DataTable
    table={@table}
    label="Deals"
    empty="Nothing is sold yet. Start at the top of the prospects."
  >
    view cell(listed, field) {
      match field {
        "shipper" => <a class="row-link" href="/trips/{listed.deal.trip_id}">{listed.shipper}</a>
        "status" => <Status listed={listed}/>
        "lane.route.from" => <div>
          {listed.lane.route.text()}
          <small>"{listed.lane.weekday.label} · {listed.lane.trailer.label}"</small>
          if listed.haul.route != listed.lane.route {
            <small>"Load: {listed.haul.route.text()}"</small>
            <small>{listed.haul.miles_text()}</small>
          }
        </div>
        "deal.terms.rate" => <div class="rate">
          "${listed.deal.terms.rate.with_commas()} "
          <small>"{per_mile(listed.deal.terms.rate, listed.miles)} a mile"</small>
        </div>
        else => "{@table.cell_text(listed, field)}"
      }
    }
  </DataTable>
}

view Status(listed: ListedDeal) {
  <span class="badge {listed.status.tone}">{listed.status.label}</span>
  if listed.deal.terms.agreement is :trial(last_day) {
    <span class="muted wide-only">" last day {locale.date(last_day, :month_and_day)}"</span>
  }
}
