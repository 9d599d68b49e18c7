// Where a salesperson sells one trip to carry one load, and sees what that does to its rivals.
import calls
import editing { Draft }
import router
import widgets/toasts
import ../../src/ranking { Position }
import ../../src/sales { OfferPage, Setback, Terms }
import ./lane_facts { BothRoutes, LaneFacts }
import ./layout { FormButtons, Shell }
import ./terms_fields { TermsFields }

view SellScreen(trip_id: Text, load_id: Text) at "/sell/{trip_id}/{load_id}" in Shell {
  live sale = await Server.sales.offer(trip_id, load_id)
  live offer = @sale.offer

  <title>"Sign {@sale.shipper}"</title>
  <header>
    <hgroup><h1>"Sign {@sale.shipper}"</h1><p>{@offer.lane.route.text()}</p></hgroup>
  </header>
  <LaneFacts lane={@offer.lane} miles={@offer.miles} truck={@sale.truck}/>
  if @offer.haul.removed > 0 {
    <BothRoutes trip={@offer.lane.route} haul={@offer.haul}/>
  }
  if @sale.obstacle is some(reason) {
    <p class="alert warning" role="alert">{reason}</p>
    <a href="/shippers/{@sale.shipper_id}">"Back to {@sale.shipper}"</a>
  }

  // The form is only hidden, since the obstacle may be its own sale, whose reply is on the way.
  <div class="columns" hidden={@sale.obstacle is not none}>
    <section><h2>"Terms"</h2><SellForm sale={@sale}/></section>
    <section><h2>"Who drops down the list"</h2><Setbacks setbacks={@sale.setbacks}/></section>
  </div>
}

view SellForm(sale: OfferPage) {
  live decision = calls.deciding_on(sale.offer)
  var draft = Draft<Terms>.blank().preset((edit terms) => terms.agreement.set(:contract))

  <form
    edits={edit @draft}
    key={sale.offer.load_id}
    on.submit={
      await Server.sales.sell(@decision.seen, form)
      toasts.show(
        "Sold. That's {sale.offer.haul.removed.with_commas()} fewer empty miles a week.",
        kind: :success,
      )
      router.replace("/shippers/{sale.shipper_id}")
    }
  >
    <TermsFields terms={edit @draft} miles={sale.offer.miles}/>
    <p class="muted">"Once this trip is sold, only a dispatcher can release it."</p>
    <FormButtons label="Sell this trip" on.cancel={router.push("/shippers/{sale.shipper_id}")}/>
  </form>
}

view Setbacks(setbacks: List<Setback>) {
  if setbacks.is_empty() { <p class="empty">"Nobody else loses any miles by this."</p> }
  <ul class="list">
    for setback in setbacks {
      <li class="setback">
        <div>
          <a href="/shippers/{setback.shipper_id}">{setback.name}</a>
          <small>"From {describe(setback.was)} to {describe(setback.would_be)}"</small>
        </div>
      </li>
    }
  </ul>
}

fn describe(position: Position) -> Text {
  place = position.place else return "the bottom, with no trip to fill"
  "{position.miles.with_commas()} miles in place {place}"
}
