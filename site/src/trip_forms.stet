// The dispatchers' forms.
import editing { Draft }
import widgets/dialog
import ../../share/lanes
import ../../share/refusals
import ../../src/trips { NewTrips, Plan }
import ./lane_fields { LaneFields, RouteFields, TrailerSelect, WeekdayBoxes }
import ./layout { Field, FormButtons }

pub view NewTripDialog(on.close) {
  var draft = Draft<NewTrips>.blank()

  <dialog.Dialog aria-label="New empty trip" on.close={on.close()}>
    <h2>"New empty trip"</h2>
    <form
      edits={edit @draft}
      key="new"
      on.submit={
        await Server.trips.add(form)
        on.close()
      }
    >
      <RouteFields route={edit @draft.route} from_label="Empty from" to_label="Home to"/>
      <WeekdayBoxes weekdays={edit @draft.weekdays}/>
      <div class="pair">
        <TrailerSelect trailer={edit @draft.trailer}/>
        <Field label="Miles" inputmode="numeric" value={edit @draft.miles} required/>
        <Field label="Truck" value={edit @draft.truck} required/>
      </div>
      <FormButtons label="Save trip" on.cancel={on.close()}/>
    </form>
  </dialog.Dialog>
}

pub view EditTripDialog(id: Text, plan: Plan, is_sold: Bool, may_swap_trucks: Bool, on.close) {
  var draft = Draft.of(plan)
  var last_lane = plan.lane
  var is_dropped = false
  live is_truck_locked = is_sold and not may_swap_trucks

  // New miles or a new truck may only be right for the new lane, so they go with it.
  fn drop_edit() {
    @draft.set(plan)
    @is_dropped = true
  }

  // If it's sold while this is open, a change to the fields that go would stop the form for good.
  task live {
    restart on (is_sold, @is_truck_locked, plan.lane)

    // Someone else's change of lane may come with the sale, before the draft has followed it.
    is_unmoved = @draft.lane.value() is some(typed)
      and (lanes.is_same_lane(typed, plan.lane) or lanes.is_same_lane(typed, @last_lane))
    @last_lane = plan.lane
    if is_sold {
      if is_unmoved { @draft.lane.set(plan.lane) } else { drop_edit() }
    }

    if @is_truck_locked and @draft.truck.value() is none { @draft.truck.set(plan.truck) }
  }

  <dialog.Dialog aria-label="Edit this trip" on.close={on.close()}>
    <h2>"Edit this trip"</h2>
    <form
      edits={edit @draft}
      key={id}
      on.submit={
        // Closing now would look as if the dropped edit had been saved.
        if @is_dropped and @draft.value() == plan { return }

        // A truck that was typed before the sale is sent once, so that the whole edit is refused.
        await Server.trips.change(id, form) catch error {
          if error.code == refusals.trip_sold { return drop_edit() }
          if error.kind is :forbidden { @draft.truck.set(plan.truck) }
          fail error
        }

        on.close()
      }
    >
      if @is_dropped {
        <p class="alert warning" role="alert">
          "This trip has been sold, so your edit wasn't saved. The form is back to the trip as it's saved."
        </p>
      }
      if is_sold {
        <p class="muted">"It's sold, so its towns, day and trailer stay until it's released."</p>
      } else {
        <LaneFields lane={edit @draft.lane} from_label="Empty from" to_label="Home to"/>
      }
      if @is_truck_locked {
        <p class="muted">"It has truck {plan.truck}, which only a dispatcher can change."</p>
      }
      <div class="pair">
        <Field label="Miles" inputmode="numeric" value={edit @draft.miles} required/>
        if not @is_truck_locked { <Field label="Truck" value={edit @draft.truck} required/> }
      </div>
      <FormButtons label="Save trip" on.cancel={on.close()}/>
    </form>
  </dialog.Dialog>
}
