// How far the office has got with a shipper, and when it should next be called.
import time
import ../share/statuses { Progress, Stage }
import ./state { Shipper, State }

pub data Pursuit { stage: Stage, next_call: time.Date?, is_call_due: Bool }

pub fn pursuit(db: State, id: Str, shipper: Shipper, today: time.Date) -> Pursuit {
  agreements = db.sales.all_with_key(it => it.shipper, id).map(row => row.value().terms.agreement)
  Pursuit {
    stage: stage(agreements.has(:contract), not agreements.is_empty(), shipper.progress),
    next_call: shipper.next_call,
    is_call_due: shipper.next_call is some(day) and day <= today,
  }
}

// The stage follows from the deals and the calls, so nobody has to keep it up to date.
table stage(has_contract: Bool, has_deal: Bool, progress: Progress) -> Stage {
  true | _    | _         => :contract
  _    | true | _         => :trial
  _    | _    | :new      => :new
  _    | _    | :tried    => :tried
  _    | _    | :talking  => :talking
  _    | _    | :quoted   => :quoted
  _    | _    | :declined => :declined
}
