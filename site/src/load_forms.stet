// The forms that add a load and edit one.
import editing { Draft }
import widgets/dialog
import ../../share/lanes { Lane }
import ../../src/loads { NewLoads }
import ./lane_fields { LaneFields, RouteFields, TrailerSelect, WeekdayBoxes }
import ./layout { FormButtons }

pub view NewLoadDialog(shipper_id: Text, on.close) {
  var draft = Draft<NewLoads>.blank()

  <dialog.Dialog aria-label="New regular load" on.close={on.close()}>
    <h2>"New regular load"</h2>
    <form
      edits={edit @draft}
      key={shipper_id}
      on.submit={
        await Server.loads.add(shipper_id, form)
        on.close()
      }
    >
      <RouteFields route={edit @draft.route} from_label="Picked up in" to_label="Delivered to"/>
      <WeekdayBoxes weekdays={edit @draft.weekdays}/>
      <TrailerSelect trailer={edit @draft.trailer}/>
      <FormButtons label="Save load" on.cancel={on.close()}/>
    </form>
  </dialog.Dialog>
}

pub view EditLoadDialog(id: Text, lane: Lane, on.close) {
  var draft = Draft.of(lane)

  <dialog.Dialog aria-label="Edit this load" on.close={on.close()}>
    <h2>"Edit this load"</h2>
    <form
      edits={edit @draft}
      key={id}
      on.submit={
        await Server.loads.change(id, form)
        on.close()
      }
    >
      <LaneFields lane={edit @draft} from_label="Picked up in" to_label="Delivered to"/>
      <FormButtons label="Save load" on.cancel={on.close()}/>
    </form>
  </dialog.Dialog>
}
