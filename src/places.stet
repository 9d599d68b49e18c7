// Each town is saved in just one spelling, so that lanes can be compared as they're saved.
import calls
import server/backend { User }
import ../share/lanes { Lane, Route }
import ../share/towns
import ../share/towns { Town }
import ./access
import ./state { State }

// The forms suggest these.
export query in_use(user: User, db: State) -> List<Text> {
  access.permit(user, :look)
  towns_in_use(db).map(town => Text(town)).sorted()
}

// Every lane that's typed goes through this before it's saved.
pub fn respelled(db: State, typed: Lane) -> Lane {
  if towns.key(typed.route.from) == towns.key(typed.route.to) {
    fail calls.invalid("Enter two different towns.")
  }

  known = towns_in_use(db)
  route = Route {
    from: spelling_of(typed.route.from, known),
    to: spelling_of(typed.route.to, known),
  }

  Lane { ..typed, route }
}

fn spelling_of(typed: Town, known: [Town]) -> Town {
  key = towns.key(typed)
  known.first_where(town => towns.key(town) == key) else towns.tidy(typed)
}

fn towns_in_use(db: State) -> List<Town> {
  trip_routes = db.trips.all().map(row => row.value().lane.route)
  load_routes = db.loads.all().map(row => row.value().lane.route)
  var seen = Set<Town>(), found = List<Town>()
  for route in trip_routes + load_routes {
    for town in [route.from, route.to] {
      if seen.add(town) { found.push(town) }
    }
  }

  found
}
