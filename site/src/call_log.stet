// The calls to a shipper, and the form that logs another.
import drafts
import editing
import editing { Draft }
import icons { Icon }
import time
import widgets/dialog
import widgets/relative_time { RelativeTime }
import ../../share/statuses { Outcome }
import ../../src/phone_calls { CallReport, LoggedCall }
import ../../src/stages { Pursuit }

pub view CallLog(shipper_id: Text, logged: List<LoggedCall>, pursuit: Pursuit) {
  var is_logging = false
  live planned = if pursuit.is_call_due { none } else { pursuit.next_call }

  <section>
    <header>
      <h2>"Calls"</h2>
      <button on.click={@is_logging = true}><Icon name={icons.phone}/>"Log a call"</button>
    </header>
    if @is_logging {
      <CallDialog shipper_id={shipper_id} planned={@planned} on.close={@is_logging = false}/>
    }
    if logged.is_empty() { <p class="empty">"Nobody has called them yet."</p> }
    <ul class="list">
      for call in logged {
        <li class="call">
          <div>
            <strong>{call.outcome.label}</strong>
            if not call.note.is_blank() { <p style.white-space="pre-line">{call.note}</p> }
            <small>"{call.who}, " <RelativeTime at={call.at} is_past={true}/></small>
          </div>
        </li>
      }
    </ul>
  </section>
}

view CallDialog(shipper_id: Text, planned: time.Date?, on.close) {
  var draft = Draft<CallReport>.blank()

  <dialog.Dialog aria-label="How did the call go?" on.close={on.close()}>
    <h2>"How did the call go?"</h2>
    <form
      edits={edit @draft}
      key={shipper_id}
      on.submit={
        await Server.phone_calls.log(shipper_id, form)
        on.close()
      }
    >
      <fieldset class="choices" aria-label="Outcome">
        for outcome in Outcome.all {
          <label>
            <input type="radio" value={outcome.name} checked={edit @draft.outcome}/> {outcome.label}
          </label>
        }
      </fieldset>
      <div>
        <label>"Note" <textarea value={edit @draft.note}></textarea></label>
        <small class="muted">"Only this shipper's salesperson and the managers can read it."</small>
      </div>
      <NextCallField report={edit @draft} planned={planned}/>
      <drafts.Autosave name="call"/>
      <footer>
        <button
          type="button"
          on.click={
            form.reset()
            on.close()
          }
        >
          "Cancel"
        </button>
        <button class="primary">"Save call"</button>
      </footer>
    </form>
  </dialog.Dialog>
}

// The plan is shown until the writer changes the field, but is never put in the draft. Otherwise it
// would be sent back, and undo a newer one.
view NextCallField(edit report: Draft<CallReport>, planned: time.Date?) {
  live typed = Text(@report.next_call.text())
  live is_left_alone = @typed.is_empty() and @report.clears_plan.value() != true

  <div>
    <label>
      "Call again on"
      <input
        type="date"
        value={if @is_left_alone and planned is some(day) { "{day}" } else { @typed }}
        form-part={edit @report.next_call}
        on.input={
          editing.enter(edit @report.next_call, value)
          @report.clears_plan.set(value.is_empty())
        }
      />
    </label>
    <small class="muted">"Blank means no next call."</small>
  </div>
}
