// The calls to a shipper, and the form that logs another.
import drafts
import editing { Draft }
import icons { Icon }
import widgets/dialog
import widgets/relative_time { RelativeTime }
import ../../share/statuses { Outcome }
import ../../src/phone_calls { CallReport, LoggedCall }
import ./layout { Field }

pub view CallLog(shipper_id: Text, logged: List<LoggedCall>) {
  var is_logging = false

  <section>
    <header>
      <h2>"Calls"</h2>
      <button on.click={@is_logging = true}><Icon name={icons.phone}/>"Log a call"</button>
    </header>
    if @is_logging {
      <CallDialog shipper_id={shipper_id} on.close={@is_logging = false}/>
    }
    if logged.is_empty() { <p class="empty">"Nobody has called them yet."</p> }
    <ul class="list">
      for call in logged {
        <li class="call">
          <div>
            <strong>{call.outcome.label}</strong>
            if not call.note.is_blank() { <p style.white-space="pre-line">{call.note}</p> }
            <small>"{call.who}, " <RelativeTime at={call.at} is_past={true}/></small>
          </div>
        </li>
      }
    </ul>
  </section>
}

view CallDialog(shipper_id: Text, on.close) {
  var draft = Draft<CallReport>.blank()

  <dialog.Dialog aria-label="How did the call go?" on.close={on.close()}>
    <h2>"How did the call go?"</h2>
    <form
      edits={edit @draft}
      key={shipper_id}
      on.submit={
        await Server.phone_calls.log(shipper_id, form)
        on.close()
      }
    >
      <fieldset class="choices" aria-label="Outcome">
        for outcome in Outcome.all {
          <label>
            <input type="radio" value={outcome.name} checked={edit @draft.outcome}/> {outcome.label}
          </label>
        }
      </fieldset>
      <div>
        <label>"Note" <textarea value={edit @draft.note}></textarea></label>
        <small class="muted">"Only this shipper's salesperson and the managers can read it."</small>
      </div>
      <Field label="Call again on" type="date" value={edit @draft.next_call}/>
      <drafts.Autosave name="call"/>
      <footer>
        <button
          type="button"
          on.click={
            form.reset()
            on.close()
          }
        >
          "Cancel"
        </button>
        <button class="primary">"Save call"</button>
      </footer>
    </form>
  </dialog.Dialog>
}
