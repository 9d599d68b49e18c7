// How shippers and deals stand, with the words and the colors that the page shows for them.

pub table DealStatus | label: Str      | tone: Literal {
  release_asked      | "Release asked" | "danger"
  trial_over         | "Trial over"    | "warning"
  trial              | "On trial"      | "hue-1"
  contract           | "Contract"      | "success"
}

// How a call went.
pub table Outcome | label: Str {
  no_answer       | "No answer"
  spoke           | "Spoke with them"
  quoted          | "Quoted a rate"
  declined        | "Not interested"
}

// How far the calls to a shipper have got.
pub type Progress = new | tried | talking | quoted | declined

// The first row that matches wins.
pub table Progress.after(self, outcome: Outcome) -> Progress {
  _       | :declined  => :declined
  _       | :quoted    => :quoted
  :quoted | _          => :quoted
  _       | :spoke     => :talking
  :new    | :no_answer => :tried
  _       | :no_answer => self
}

pub table Stage | label: Str       | tone: Literal {
  new           | "Not called"     | ""
  tried         | "No answer yet"  | ""
  talking       | "Talking"        | "hue-2"
  quoted        | "Quoted"         | "hue-3"
  trial         | "On trial"       | "hue-1"
  contract      | "Contract"       | "success"
  declined      | "Not interested" | "danger"
}
