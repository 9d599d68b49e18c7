// One trip home.
import calls
import router
import widgets/dialog
import ../../share/lanes { Haul, Route }
import ../../src/account
import ../../src/history
import ../../src/suitors { Suitor }
import ../../src/trips { Plan }
import ./deal_panel { DealPanel }
import ./history_list { HistoryList }
import ./lane_facts { LaneFacts }
import ./layout { Shell }
import ./trip_forms { EditTripDialog }

view TripScreen(id: Text) at "/trips/{id}" in Shell {
  live me = await Server.account.me()
  live trip = await Server.trips.one(id)
  live events = await Server.history.of_trip(id)
  live plan = @trip.plan

  <title>{@plan.lane.route.text()}</title>
  <header>
    <h1>{@plan.lane.route.text()}</h1>
    if @me.allowed.has(:plan_trips) {
      <PlanButtons
        id={id}
        plan={@plan}
        is_sold={@trip.sold is not none}
        may_swap_trucks={@me.allowed.has(:swap_trucks)}
      />
    }
  </header>
  <LaneFacts lane={@plan.lane} miles={@plan.miles} truck={@plan.truck}/>
  <div class="columns">
    if @trip.sold is some(listed) { <DealPanel listed={listed}/> }
    <Suitors
      trip_id={id}
      route={@plan.lane.route}
      suitors={@trip.suitors}
      is_sold={@trip.sold is not none}
    />
  </div>
  if not @events.is_empty() {
    <section><h2>"History"</h2><HistoryList entries={@events} shows_lanes={false}/></section>
  }
}

view Suitors(trip_id: Text, route: Route, suitors: List<Suitor>, is_sold: Bool) {
  <section>
    <h2>
      if is_sold { "Who could fill it if it's released" } else { "Who could fill it" }
    </h2>
    if suitors.is_empty() {
      <p class="empty">"No prospect has a load that matches this trip."</p>
    }
    <ul class="list">
      for suitor in suitors {
        <li class="suitor">
          <div>
            <a href="/shippers/{suitor.shipper_id}">{suitor.name}</a>
            <small>"{suitor.owner} · would remove {suitor.miles.with_commas()} miles in all"</small>
            if suitor.may_sell and not is_sold {
              <LoadsToSign trip_id={trip_id} suitor={suitor}/>
            } else if suitor.loads.first() is some(load) and load.haul.route != route {
              <small class="offered">{describe(load.haul)}</small>
            }
          </div>
        </li>
      }
    </ul>
  </section>
}

view LoadsToSign(trip_id: Text, suitor: Suitor) {
  for at, load in suitor.loads {
    which = if at == 0 { "" } else { ", {load.haul.route.text()}" }
    <div class="to-sign">
      <span class="offered">{describe(load.haul)}</span>
      <a
        class="button small"
        class.primary={at == 0}
        href="/sell/{trip_id}/{load.id}"
        aria-label="Sign {suitor.name}{which}"
      >
        "Sign"
      </a>
    </div>
  }
}

fn describe(haul: Haul) -> Text { "{haul.route.text()}: {haul.miles_text()}" }

view PlanButtons(id: Text, plan: Plan, is_sold: Bool, may_swap_trucks: Bool) {
  live decision = calls.deciding_on(plan)
  var is_editing = false

  fn remove() {
    question = "Remove truck {plan.truck}'s {plan.lane.weekday.label} trip?"
    if await dialog.confirm(question, accept: "Remove", is_destructive: true) {
      await Server.trips.remove(id, @decision.seen)
      router.push("/trips")
    }
  }

  <div class="row">
    <button on.click={@is_editing = true}>"Edit trip"</button>
    if not is_sold {
      <button class="ghost" on.click={await remove()}>"Remove trip"</button>
    }
  </div>
  if @is_editing {
    <EditTripDialog
      id={id}
      plan={plan}
      is_sold={is_sold}
      may_swap_trucks={may_swap_trucks}
      on.close={@is_editing = false}
    />
  }
}
