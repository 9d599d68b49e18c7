// The days, lanes, pairs and spellings that the tests share. Nothing here needs a server.
import time
import ../../share/lanes { Lane, Route, Trailer, Weekday }
import ../../share/towns { Town }
import ../nearby { ListedPair }
import ../state { Nearby, PairMiles, State }

// A scene starts on March 1.
pub fn march(day: Int) -> time.Date { time.Date.of(2027, 3, day) else panic("March has that day") }

// ## Lanes

// A lane that ends at the carrier's home, in Springfield.
pub fn home_from(from: Town, weekday: Weekday, trailer: Trailer = :dry_van) -> Lane {
  Lane { route: Route { from, to: "Springfield, MO" }, weekday, trailer }
}

pub fn lane_between(from: Town, to: Town, weekday: Weekday = :tuesday) -> Lane {
  Lane { route: Route { from, to }, weekday, trailer: :dry_van }
}

pub fn memphis() -> Lane { home_from("Memphis, TN", :tuesday) }

pub fn monday_memphis() -> Lane { home_from("Memphis, TN", :monday) }

pub fn tulsa() -> Lane { home_from("Tulsa, OK", :thursday, :reefer) }

// There are few lanes, so that generated loads and trips often share one, or have nearby ones.
pub type SomeLane =
  | from_memphis
  | from_tulsa
  | on_friday
  | from_west_memphis
  | to_nixa
  | from_southaven
  | outbound

pub fn SomeLane.lane(self) -> Lane {
  match self {
    :from_memphis => memphis()
    :from_tulsa => tulsa()
    :on_friday => Lane { ..memphis(), weekday: :friday }
    :from_west_memphis => home_from("West Memphis, AR", :tuesday)
    :to_nixa => lane_between("West Memphis, AR", "Nixa, MO")
    :from_southaven => home_from("Southaven, MS", :tuesday)
    :outbound => lane_between("Springfield, MO", "Memphis, TN")
  }
}

// ## Pairs of nearby towns

pub fn listed_pair(from: Town, to: Town, miles: PairMiles) -> ListedPair {
  ListedPair { towns: Route { from, to }, miles }
}

pub fn west_memphis_pair() -> ListedPair { listed_pair("Memphis, TN", "West Memphis, AR", 9) }

pub fn nixa_pair() -> ListedPair { listed_pair("Nixa, MO", "Springfield, MO", 12) }

pub fn nearby_of(pairs: [(Town, Town, PairMiles)]) -> Nearby {
  var nearby = State {}.nearby
  for (one, other, miles) in pairs {
    nearby.put(state.pair_of(one, other) else panic("they differ"), miles)
  }

  nearby
}

// ## Spellings

// What gets typed or pasted around the parts of a name.
pub table Filler   | written: Str {
  nothing          | ""
  space            | " "
  two_spaces       | "  "
  no_break_space   | "\u{a0}"
  zero_width_space | "\u{200b}"
  direction_mark   | "\u{200e}"
  hyphen           | "-"
  dash             | " – "
  comma            | ", "
  period           | "."
  number_sign      | "#"
}
