// The first screen ranks shippers by the empty miles that they would remove.
import icons { Icon }
import ../../src/prospects
import ../../src/sample
import ../../src/shippers { ListedShipper }
import ./figures { Figures }
import ./layout { Shell }
import ./ranking_table { RankingTable }
import ./shipper_forms { AddShipperButton }

view ProspectsScreen() at "/" in Shell {
  live list = await Server.prospects.list()
  live to_call = await Server.shippers.to_call()
  live is_sample_offered = await Server.sample.is_offered()

  <title>"Prospects"</title>
  <header>
    <hgroup>
      <h1>"Prospects"</h1>
      <p>"Ranked by the empty miles a week that each would remove if it signed next."</p>
    </hgroup>
    <AddShipperButton/>
  </header>
  if @is_sample_offered {
    <div class="alert row">
      <p>"Just trying this out? Start with some made-up trips and shippers."</p>
      <button class="end" on.click={await Server.sample.load()}>"Load a sample carrier"</button>
    </div>
  }
  <Figures totals={@list.totals}/>
  if not @to_call.is_empty() { <CallsDue due={@to_call}/> }
  <RankingTable ranked={@list.prospects}/>
}

view CallsDue(due: List<ListedShipper>) {
  <aside class="due">
    <h2><Icon name={icons.phone}/>"Your calls for today"</h2>
    for shipper in due {
      <a href="/shippers/{shipper.id}">
        <strong>{shipper.details.name}</strong>
        if not shipper.is_own { <span class="badge">"{shipper.owner}'s shipper"</span> }
        <small>
          {[shipper.details.contact, shipper.details.phone]
            .filter(it => not it.is_blank())
            .join(" · ")}
        </small>
      </a>
    }
  </aside>
}
