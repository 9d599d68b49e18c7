// The deal on a sold trip, and what can be done about it.
import calls
import locale
import widgets/dialog
import widgets/toasts
import ../../src/deals { ListedDeal }
import ./terms_fields { per_mile }

pub view DealPanel(listed: ListedDeal) {
  live terms = listed.deal.terms

  <section class="deal">
    <header>
      <h2>"Sold to " <a href="/shippers/{listed.shipper_id}">{listed.shipper}</a></h2>
      <span class="badge {listed.status.tone}">{listed.status.label}</span>
    </header>
    <p>
      "${@terms.rate.with_commas()} a load, which is {per_mile(@terms.rate, listed.miles)} a mile."
    </p>
    if @terms.agreement is :trial(last_day) {
      <p>"Last day of the trial: {locale.date(last_day)}."</p>
    }
    <p class="muted">"{listed.seller} sold it on {locale.moment_date(listed.deal.sold_at)}."</p>
    if listed.may_release { <DispatcherButtons listed={listed}/> }
  </section>
}

view DispatcherButtons(listed: ListedDeal) {
  live decision = calls.deciding_on(listed.deal)

  fn release() {
    question = "Release this trip from {listed.shipper}?"
    detail = "The truck comes home empty again, and any salesperson can sell the trip."
    if await dialog.confirm(question, detail, accept: "Release", is_destructive: true) {
      await Server.deals.release(@decision.seen)
      toasts.show("The trip is open again.", kind: :success)
    }
  }

  <div class="row"><button class="danger" on.click={await release()}>"Release trip"</button></div>
}
