// Where, when and in what a truck or a load travels.
import ./towns
import ./towns { Town }

pub table Weekday | label: Str  | short: Str {
  monday          | "Monday"    | "Mon"
  tuesday         | "Tuesday"   | "Tue"
  wednesday       | "Wednesday" | "Wed"
  thursday        | "Thursday"  | "Thu"
  friday          | "Friday"    | "Fri"
  saturday        | "Saturday"  | "Sat"
  sunday          | "Sunday"    | "Sun"
}

pub type Weekdays = List<Weekday> where not it.is_empty(), "Tick at least one day."

pub table Trailer | label: Str {
  dry_van         | "Dry van"
  reefer          | "Reefer"
  flatbed         | "Flatbed"
  step_deck       | "Step deck"
  tanker          | "Tanker"
  hopper          | "Hopper"
}

pub data Route { from: Town, to: Town }

pub fn Route.text(self) -> Text { "{@from} → {@to}" }

pub fn Route.has(self, town: Town) -> Bool { @from == town or @to == town }

pub fn Route.reversed(self) -> Route { Route { from: @to, to: @from } }

pub fn Route.as_pair(self) -> Text { "{@from} and {@to}" }

pub data Lane { route: Route, weekday: Weekday, trailer: Trailer }

pub fn Lane.text(self) -> Text { "{@route.text()}, {@weekday.label}, {@trailer.label}" }

// Whether they differ in no more than how their towns are spelled.
pub fn is_same_lane(one: Lane, other: Lane) -> Bool {
  one.weekday == other.weekday
    and one.trailer == other.trailer
    and is_same_end(one.route.from, other.route.from)
    and is_same_end(one.route.to, other.route.to)
}

// An end that's spelled as before, as most are, is quick to compare.
fn is_same_end(one: Town, other: Town) -> Bool { one == other or towns.is_same_town(one, other) }

// Anything from none to all of a trip's miles.
pub type PartMiles = Int where 0 <= it <= 5_000

// A load's own route, and what it does to the empty miles of a trip that carries it.
pub data Haul { route: Route, removed: PartMiles, still_empty: PartMiles }

pub fn Haul.miles_text(self) -> Text {
  unit = if @removed == 1 { "mile" } else { "miles" }
  "{@removed.with_commas()} {unit} removed, {@still_empty.with_commas()} still empty"
}
