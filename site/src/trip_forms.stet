// The dispatchers' forms.
import editing { Draft }
import widgets/dialog
import ../../share/lanes
import ../../share/refusals
import ../../src/trips { NewTrips, Plan }
import ./lane_fields { LaneFields, RouteFields, TrailerSelect, WeekdayBoxes }
import ./layout { Field, FormButtons }

pub view NewTripDialog(on.close) {
  var draft = Draft<NewTrips>.blank()

  <dialog.Dialog aria-label="New empty trip" on.close={on.close()}>
    <h2>"New empty trip"</h2>
    <form
      edits={edit @draft}
      key="new"
      on.submit={
        await Server.trips.add(form)
        on.close()
      }
    >
      <RouteFields route={edit @draft.route} from_label="Empty from" to_label="Home to"/>
      <WeekdayBoxes weekdays={edit @draft.weekdays}/>
      <div class="pair">
        <TrailerSelect trailer={edit @draft.trailer}/>
        <Field label="Miles" inputmode="numeric" value={edit @draft.miles} required/>
        <Field label="Truck" value={edit @draft.truck} required/>
      </div>
      <FormButtons label="Save trip" on.cancel={on.close()}/>
    </form>
  </dialog.Dialog>
}

// How a form learns that a sale has overtaken its edit: the screen has heard, or the server has
// refused the save.
type Overtaking = heard_of_sale | move_refused | truck_refused

pub view EditTripDialog(id: Text, plan: Plan, is_sold: Bool, may_swap_trucks: Bool, on.close) {
  var draft = Draft.of(plan)
  var earlier_lane = plan.lane  // as it was saved before the latest news of the trip
  var is_dropped = false
  live is_truck_locked = is_sold and not may_swap_trucks

  // Every case of a sale overtaking the edit. A sale hides the lane's fields, and the truck's from
  // a manager, so whatever is left in those mustn't stop the form for good.
  fn give_way_to_sale(how: Overtaking) {
    match how {
      // The edit doesn't move the trip, so it goes on, with the lane as it's spelled now.
      :heard_of_sale if keeps_lane() => {
        @draft.lane.set(plan.lane)

        // A manager's new truck stays for one save, so that the whole edit is refused with the
        // reason. But one that can't be sent, such as a blank, goes at once.
        if @is_truck_locked and @draft.truck.value() is none { @draft.truck.set(plan.truck) }
      }

      // That save has been refused, so the truck goes, and the next can correct just the miles.
      :truck_refused => @draft.truck.set(plan.truck)

      // The edit moves the trip. Its miles and its truck may only be right for the new lane, so all
      // of it is dropped.
      :heard_of_sale | :move_refused => {
        @draft.set(plan)
        @is_dropped = true
      }
    }
  }

  // Save then does nothing until something new is typed, since closing would look as if the dropped
  // edit had been saved.
  fn is_unchanged_since_drop() -> Bool { @is_dropped and @draft.value() == plan }

  // Someone else's change of lane may come with the sale, before the draft has followed it.
  fn keeps_lane() -> Bool {
    typed = @draft.lane.value() else return false
    lanes.is_same_lane(typed, plan.lane) or lanes.is_same_lane(typed, @earlier_lane)
  }

  task live {
    restart on (is_sold, @is_truck_locked, plan.lane)

    if is_sold { give_way_to_sale(:heard_of_sale) }
    @earlier_lane = plan.lane
  }

  <dialog.Dialog aria-label="Edit this trip" on.close={on.close()}>
    <h2>"Edit this trip"</h2>
    <form
      edits={edit @draft}
      key={id}
      on.submit={
        if is_unchanged_since_drop() { return }
        await Server.trips.change(id, form) catch error {
          if error.code == refusals.trip_sold { return give_way_to_sale(:move_refused) }
          if error.kind is :forbidden { give_way_to_sale(:truck_refused) }
          fail error
        }

        on.close()
      }
    >
      if @is_dropped {
        <p class="alert warning" role="alert">
          "This trip has been sold, so your edit wasn't saved. The form is back to the trip as it's saved."
        </p>
      }
      if is_sold {
        <p class="muted">"It's sold, so its towns, day and trailer stay until it's released."</p>
      } else {
        <LaneFields lane={edit @draft.lane} from_label="Empty from" to_label="Home to"/>
      }
      if @is_truck_locked {
        <p class="muted">"It has truck {plan.truck}, which only a dispatcher can change."</p>
      }
      <div class="pair">
        <Field label="Miles" inputmode="numeric" value={edit @draft.miles} required/>
        if not @is_truck_locked { <Field label="Truck" value={edit @draft.truck} required/> }
      </div>
      <FormButtons label="Save trip" on.cancel={on.close()}/>
    </form>
  </dialog.Dialog>
}
