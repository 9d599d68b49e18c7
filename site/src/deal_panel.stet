// The deal on a sold trip, and what can be done about it.
import calls
import locale
import widgets/dialog
import widgets/toasts
import ../../src/deals { ListedDeal }
import ./deal_forms { AskReleaseDialog, TermsDialog }
import ./lane_facts { BothRoutes }
import ./terms_fields { per_mile }

pub view DealPanel(listed: ListedDeal) {
  live terms = listed.deal.terms

  <section class="deal">
    <header>
      <h2>"Sold to " <a href="/shippers/{listed.shipper_id}">{listed.shipper}</a></h2>
      <span class="badge {listed.status.tone}">{listed.status.label}</span>
    </header>
    <BothRoutes trip={listed.lane.route} haul={listed.haul}/>
    <p>
      "${@terms.rate.with_commas()} a load, which is {per_mile(@terms.rate, listed.miles)} a mile."
    </p>
    if @terms.agreement is :trial(last_day) {
      <p>"Last day of the trial: {locale.date(last_day)}."</p>
    }
    <p class="muted">"{listed.seller} sold it on {locale.moment_date(listed.deal.sold_at)}."</p>
    if listed.deal.release_request is some(reason) {
      <p class="alert warning">"A release has been asked for: {reason}"</p>
    }
    <div class="row">
      if listed.may_change { <SellerButtons listed={listed}/> }
      if listed.may_release { <DispatcherButtons listed={listed}/> }
    </div>
  </section>
}

view SellerButtons(listed: ListedDeal) {
  live decision = calls.deciding_on(listed.deal)
  var is_editing = false
  var is_asking = false

  <button on.click={@is_editing = true}>"Change terms"</button>
  if listed.deal.release_request is none {
    <button on.click={@is_asking = true}>"Ask for a release"</button>
  } else {
    <button on.click={await Server.deals.keep(@decision.seen)}>"Take back the request"</button>
  }
  if @is_editing {
    <TermsDialog listed={listed} on.close={@is_editing = false}/>
  }
  if @is_asking {
    <AskReleaseDialog deal={listed.deal} on.close={@is_asking = false}/>
  }
}

view DispatcherButtons(listed: ListedDeal) {
  live decision = calls.deciding_on(listed.deal)

  fn release() {
    question = "Release this trip from {listed.shipper}?"
    detail = "The truck comes home empty again, and any salesperson can sell the trip."
    if await dialog.confirm(question, detail, accept: "Release", is_destructive: true) {
      await Server.deals.release(@decision.seen)
      toasts.show("The trip is open again.", kind: :success)
    }
  }

  <button class="danger" on.click={await release()}>"Release trip"</button>
  if listed.deal.release_request is not none {
    <button on.click={await Server.deals.keep(@decision.seen)}>"Keep it sold"</button>
  }
}
