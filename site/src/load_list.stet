// A shipper's regular loads, and what each could do about the empty trips.
import calls
import icons { Icon }
import widgets/dialog
import ../../share/lanes { Lane }
import ../../src/loads { ListedLoad, LoadOutlook }
import ../../src/matching { Difference }
import ../../src/outlooks { Outlook }
import ./load_forms { EditLoadDialog, NewLoadDialog }

pub view LoadList(shipper_id: Text, listed: List<LoadOutlook>, may_change: Bool) {
  var is_adding = false

  <section>
    <header>
      <h2>"Regular loads"</h2>
      if may_change {
        <button on.click={@is_adding = true}><Icon name={icons.plus}/>"Add a load"</button>
      }
    </header>
    if @is_adding {
      <NewLoadDialog shipper_id={shipper_id} on.close={@is_adding = false}/>
    }
    if listed.is_empty() {
      <p class="empty">"No loads yet. Ask what they send every week, from where, and in what."</p>
    }
    <ul class="list">
      for row in listed key row.load.id {
        <LoadRow load={row.load} outlook={row.outlook} may_change={may_change}/>
      }
    </ul>
  </section>
}

view LoadRow(load: ListedLoad, outlook: Outlook, may_change: Bool) {
  <li class="load" tabindex="-1">
    <div>
      <strong>{load.lane.route.text()}</strong>
      <small>"{load.lane.weekday.label} · {load.lane.trailer.label}"</small>
      <OutlookLine outlook={outlook}/>
    </div>
    if may_change and outlook is :open(trip) | :spare(trip) {
      <a
        class="button primary small"
        href="/sell/{trip.id}/{load.id}"
        aria-label="Sign {load.lane.text()}"
      >
        "Sign"
      </a>
    }
    if may_change and outlook is not :sold(_, _) { <LoadButtons id={load.id} lane={load.lane}/> }
  </li>
}

view OutlookLine(outlook: Outlook) {
  <p class="outlook">
    match outlook {
      :sold(trip, agreement) => {
        how = if agreement is :contract { "under contract" } else { "on trial" }
        <a class="status success" href="/trips/{trip.id}">
          "Fills {trip.removed.with_commas()} miles, {how}"
        </a>
      }
      :open(trip) => <a class="status primary" href="/trips/{trip.id}">
        "Would fill {trip.removed.with_commas()} empty miles"
      </a>
      :spare(_) => <span class="status">"Its other loads would fill every trip that matches"</span>
      :taken(trip, buyer) => <a class="status danger" href="/trips/{trip.id}">
        "The trip that it matches is sold to {buyer}"
      </a>
      :near(trip, difference) => <a class="status warning" href="/trips/{trip.id}">
        "Near miss: {explain(difference, trip.lane)}"
      </a>
      :no_match => <span class="status">"No empty trip matches"</span>
    }
  </p>
}

fn explain(difference: Difference, trip: Lane) -> Text {
  match difference {
    :weekday => "that trip runs on {trip.weekday.label}"
    :trailer => "that trip's trailer is {trip.trailer.label}"
    :direction => "that trip goes the other way"
  }
}

view LoadButtons(id: Text, lane: Lane) {
  live decision = calls.deciding_on(ListedLoad { id, lane })
  var is_editing = false

  fn remove() {
    if await dialog.confirm(
      "Remove this load?",
      lane.text(),
      accept: "Remove",
      is_destructive: true,
    ) {
      await Server.loads.remove(@decision.seen)
    }
  }

  <button class="ghost icon small" aria-label="Edit {lane.text()}" on.click={@is_editing = true}>
    <Icon name={icons.pencil}/>
  </button>
  <button class="ghost icon small" aria-label="Remove {lane.text()}" on.click={await remove()}>
    <Icon name={icons.trash_2}/>
  </button>
  if @is_editing {
    <EditLoadDialog id={id} lane={lane} on.close={@is_editing = false}/>
  }
}
