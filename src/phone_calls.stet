// Salespeople's calls to shippers. The notes are private, but the progress that they make isn't.
import time
import server/backend { ServerZone, Tx, User }
import server/private_rows { Private }
import ../share/statuses { Outcome }
import ./access
import ./account
import ./dates
import ./state { Note, PhoneCall, Shipper, State }

// `next_call` is a day that the writer typed, and `clears_plan` says that they emptied that field.
// With neither, they left it alone.
pub data CallReport {
  outcome: Outcome,
  note: Note = "",
  next_call: time.Date? = none,
  clears_plan: Bool = false,
}

pub data LoggedCall { key id: Text, at: Moment, who: Text, outcome: Outcome, note: Text }

// Gives the newest first, or none at all to someone who may not read them.
export query list(user: User, db: State, shipper_id: Text) -> List<LoggedCall> {
  access.permit(user, :look)
  access.calls_to(db, user, shipper_id).reversed().map(((id, call)) => LoggedCall {
    id,
    at: call.at,
    who: account.name_of(db, call.user_id),
    outcome: call.outcome,
    note: call.note,
  })
}

export mutation log(
  user: User,
  zone: ServerZone,
  edit db: State,
  edit tx: Tx,
  shipper_id: Text,
  report: CallReport,
) {
  // No call that's planned for a later day is dropped or moved, unless the writer asks for that.
  claim if dates.today(old tx.now, zone) returns today {
    every id, was in (old db).shippers.contents() {
      if was.next_call is some(day) and day > today {
        db.shippers.row(id)?.next_call == day
          or (id == shipper_id and (report.next_call is not none or report.clears_plan))
      }
    }
  }

  // A typed day is saved. Without one, no call is left if the day was cleared, or none was to come.
  claim if succeeds and dates.today(old tx.now, zone) returns today {
    is_to_come = (old db).shippers.row(shipper_id)?.next_call is some(day) and day > today
    if report.next_call is not none or report.clears_plan or not is_to_come {
      db.shippers.row(shipper_id) is some(saved) and saved.next_call == report.next_call
    }
  }

  shipper = access.own_shipper(db, user, shipper_id)
  CallReport { outcome, note, next_call, clears_plan } = report
  today = dates.today(tx.now, zone)
  if next_call is some(day) { dates.check_not_past(day, today, "The day to call again") }
  keeps_plan =
    next_call is none and not clears_plan and shipper.next_call is some(day) and day > today

  call = PhoneCall { at: tx.now, user_id: user.id, outcome, note }
  db.phone_calls.insert(tx.new_id(), Private(shipper_id, call))
  db.shippers.put(shipper_id, Shipper {
    ..shipper,
    progress: shipper.progress.after(outcome),
    next_call: if keeps_plan { shipper.next_call } else { next_call },
  })
}
