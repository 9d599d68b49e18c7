// One trip home.
import calls
import router
import widgets/dialog
import ../../src/account
import ../../src/trips { Plan }
import ./lane_facts { LaneFacts }
import ./layout { Shell }
import ./trip_forms { EditTripDialog }

view TripScreen(id: Text) at "/trips/{id}" in Shell {
  live me = await Server.account.me()
  live trip = await Server.trips.one(id)
  live plan = @trip.plan

  <title>{@plan.lane.route.text()}</title>
  <header>
    <h1>{@plan.lane.route.text()}</h1>
    if @me.allowed.has(:plan_trips) { <PlanButtons id={id} plan={@plan}/> }
  </header>
  <LaneFacts lane={@plan.lane} miles={@plan.miles} truck={@plan.truck}/>
}

view PlanButtons(id: Text, plan: Plan) {
  live decision = calls.deciding_on(plan)
  var is_editing = false

  fn remove() {
    question = "Remove truck {plan.truck}'s {plan.lane.weekday.label} trip?"
    if await dialog.confirm(question, accept: "Remove", is_destructive: true) {
      await Server.trips.remove(id, @decision.seen)
      router.push("/trips")
    }
  }

  <div class="row">
    <button on.click={@is_editing = true}>"Edit trip"</button>
    <button class="ghost" on.click={await remove()}>"Remove trip"</button>
  </div>
  if @is_editing {
    <EditTripDialog id={id} plan={plan} on.close={@is_editing = false}/>
  }
}
