// One shipper.
import calls
import router
import widgets/dialog
import ../../src/account
import ../../src/loads
import ../../src/phone_calls
import ../../src/ranking { Position }
import ../../src/shippers { Details }
import ../../src/stages { Pursuit }
import ./call_log { CallLog }
import ./layout { Shell }
import ./load_list { LoadList }
import ./pursuit { NextCall }
import ./shipper_forms { EditShipperDialog, HandOverDialog }

view ShipperScreen(id: Text) at "/shippers/{id}" in Shell {
  live me = await Server.account.me()
  live found = await Server.shippers.one(id)
  live its_loads = await Server.loads.list(id)
  live its_calls = await Server.phone_calls.list(id)
  live shipper = @found.shipper
  live details = @shipper.details
  live about: List<Text> = [@details.contact, @details.phone, "Looked after by {@shipper.owner}"]

  <title>{@details.name}</title>
  <header>
    <hgroup>
      <h1>{@details.name}</h1>
      <p>{@about.filter(part => not part.is_blank()).join(" · ")}</p>
    </hgroup>
    if @found.may_change {
      <ShipperButtons id={id} details={@details} may_hand_over={@me.allowed.has(:manage)}/>
    }
  </header>
  <Standing position={@found.position} pursuit={@shipper.pursuit}/>
  <div class="columns">
    <LoadList shipper_id={id} listed={@its_loads} may_change={@found.may_change}/>
    if @found.may_change {
      <CallLog shipper_id={id} logged={@its_calls} pursuit={@shipper.pursuit}/>
    } else {
      <section>
        <h2>"Calls"</h2>
        <p class="muted">
          "Only its salesperson and the managers can read the notes of its calls."
        </p>
      </section>
    }
  </div>
}

view Standing(position: Position?, pursuit: Pursuit) {
  <dl class="stats facts">
    <div>
      <dt>"Place on the list"</dt>
      <dd>
        if position?.place is some(place) { "{place}" } else { "–" }
      </dd>
    </div>
    <div><dt>"Miles it would remove"</dt><dd>{position?.miles.with_commas() else "–"}</dd></div>
    <div><dt>"Stage"</dt><dd>{pursuit.stage.label}</dd></div>
    <div>
      <dt>"Next call"</dt>
      <dd>
        if pursuit.next_call is none { "–" } else { <NextCall pursuit={pursuit}/> }
      </dd>
    </div>
  </dl>
  if position is none {
    <p class="alert">
      "They've said no, so they're off the prospect list until a call goes better."
    </p>
  }
}

view ShipperButtons(id: Text, details: Details, may_hand_over: Bool) {
  live decision = calls.deciding_on(details)
  var is_editing = false
  var is_handing_over = false

  fn remove() {
    question = "Remove {details.name}?"
    detail = "Its loads and the notes of its calls go too."
    if await dialog.confirm(question, detail, accept: "Remove", is_destructive: true) {
      await Server.shippers.remove(id, @decision.seen)
      router.push("/shippers")
    }
  }

  <div class="row">
    <button on.click={@is_editing = true}>"Edit shipper"</button>
    if may_hand_over {
      <button class="ghost" on.click={@is_handing_over = true}>"Hand over"</button>
    }
    <button class="ghost" on.click={await remove()}>"Remove shipper"</button>
  </div>
  if @is_editing {
    <EditShipperDialog id={id} details={details} on.close={@is_editing = false}/>
  }
  if @is_handing_over {
    <HandOverDialog id={id} name={details.name} on.close={@is_handing_over = false}/>
  }
}
