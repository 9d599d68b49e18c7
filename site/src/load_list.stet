// A shipper's regular loads.
import calls
import icons { Icon }
import widgets/dialog
import ../../share/lanes { Lane }
import ../../src/loads { ListedLoad }
import ./load_forms { EditLoadDialog, NewLoadDialog }

pub view LoadList(shipper_id: Text, listed: List<ListedLoad>, may_change: Bool) {
  var is_adding = false

  <section class="wide">
    <header>
      <h2>"Regular loads"</h2>
      if may_change {
        <button on.click={@is_adding = true}><Icon name={icons.plus}/>"Add a load"</button>
      }
    </header>
    if @is_adding {
      <NewLoadDialog shipper_id={shipper_id} on.close={@is_adding = false}/>
    }
    if listed.is_empty() {
      <p class="empty">"No loads yet. Ask what they send every week, from where, and in what."</p>
    }
    <ul class="list">
      for load in listed {
        <LoadRow load={load} may_change={may_change}/>
      }
    </ul>
  </section>
}

view LoadRow(load: ListedLoad, may_change: Bool) {
  <li class="load" tabindex="-1">
    <div>
      <strong>{load.lane.route.text()}</strong>
      <small>"{load.lane.weekday.label} · {load.lane.trailer.label}"</small>
    </div>
    if may_change {
      <LoadButtons id={load.id} lane={load.lane}/>
    }
  </li>
}

view LoadButtons(id: Text, lane: Lane) {
  live decision = calls.deciding_on(ListedLoad { id, lane })
  var is_editing = false

  fn remove() {
    if await dialog.confirm(
      "Remove this load?",
      lane.text(),
      accept: "Remove",
      is_destructive: true,
    ) {
      await Server.loads.remove(@decision.seen)
    }
  }

  <button class="ghost icon small" aria-label="Edit {lane.text()}" on.click={@is_editing = true}>
    <Icon name={icons.pencil}/>
  </button>
  <button class="ghost icon small" aria-label="Remove {lane.text()}" on.click={await remove()}>
    <Icon name={icons.trash_2}/>
  </button>
  if @is_editing {
    <EditLoadDialog id={id} lane={lane} on.close={@is_editing = false}/>
  }
}
