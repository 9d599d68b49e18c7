// Salespeople's calls to shippers. The notes are private, but the progress that they make isn't.
import time
import server/backend { ServerZone, Tx, User }
import server/private_rows { Private }
import ../share/statuses { Outcome }
import ./access
import ./account
import ./dates
import ./state { Note, PhoneCall, Shipper, State }

// `next_call` replaces the day that was planned, so none means that no call is.
pub data CallReport { outcome: Outcome, note: Note = "", next_call: time.Date? = none }

pub data LoggedCall { key id: Text, at: Moment, who: Text, outcome: Outcome, note: Text }

// Gives the newest first, or none at all to someone who may not read them.
export query list(user: User, db: State, shipper_id: Text) -> List<LoggedCall> {
  access.permit(user, :look)
  access.calls_to(db, user, shipper_id).reversed().map(((id, call)) => LoggedCall {
    id,
    at: call.at,
    who: account.name_of(db, call.user_id),
    outcome: call.outcome,
    note: call.note,
  })
}

export mutation log(
  user: User,
  zone: ServerZone,
  edit db: State,
  edit tx: Tx,
  shipper_id: Text,
  report: CallReport,
) {
  // No call that's planned for a later day is dropped or moved, unless the writer asks for that.
  claim if dates.today(old tx.now, zone) returns today {
    every id, was in (old db).shippers.contents() {
      if was.next_call is some(day) and day > today {
        db.shippers.row(id)?.next_call == day or (id == shipper_id and report.next_call is not none)
      }
    }
  }

  shipper = access.own_shipper(db, user, shipper_id)
  CallReport { outcome, note, next_call } = report
  if next_call is some(day) {
    dates.check_not_past(day, dates.today(tx.now, zone), "The day to call again")
  }

  call = PhoneCall { at: tx.now, user_id: user.id, outcome, note }
  db.phone_calls.insert(tx.new_id(), Private(shipper_id, call))
  db.shippers.put(shipper_id, Shipper {
    ..shipper,
    progress: shipper.progress.after(outcome),
    next_call,
  })
}
