// Each town is saved in just one spelling, so that lanes can be compared as they're saved.
import calls
import server/backend { User }
import ../share/lanes { Lane, Route }
import ../share/towns
import ../share/towns { Town }
import ./access
import ./state { State }

// The forms suggest these.
export query in_use(user: User, db: State) -> List<Text> {
  access.permit(user, :look)
  db.towns_in_use().map(town => Text(town)).sorted()
}

// Every lane that's typed goes through this before it's saved.
pub fn respelled(db: State, typed: Lane) -> Lane {
  claim fails == is_refused(db, typed.route)
  claim if succeeds {
    result.weekday == typed.weekday
      and result.trailer == typed.trailer
      and towns.are_same(result.route.from, typed.route.from)
      and towns.are_same(result.route.to, typed.route.to)
  }

  claim if succeeds and db.spells_towns_one_way() { db.can_save(result.route) }

  Lane { ..typed, route: respelled_route(db, typed.route) }
}

// A pair of nearby towns goes through just this part.
pub fn respelled_route(db: State, typed: Route) -> Route {
  claim fails == is_refused(db, typed)
  claim if succeeds {
    towns.are_same(result.from, typed.from) and towns.are_same(result.to, typed.to)
  }

  claim if succeeds and db.spells_towns_one_way() { db.can_save(result) }

  if towns.is_same_town(typed.from, typed.to) { fail calls.invalid("Enter two different towns.") }

  known = db.towns_in_use()
  Route { from: spelling_of(typed.from, known), to: spelling_of(typed.to, known) }
}

spec fn is_refused(db: State, typed: Route) -> Bool {
  towns.are_same(typed.from, typed.to) or is_no_town(db, typed.from) or is_no_town(db, typed.to)
}

spec fn is_no_town(db: State, typed: Town) -> Bool {
  (every town: Town {
    if db.uses_town(town) { not towns.are_same(town, typed) }
  }) and not towns.is_complete(typed)
}

pub fn spelling_of(typed: Town, known: [Town]) -> Town {
  claim fails
    == ((every town in known { not towns.are_same(town, typed) }) and not towns.is_complete(typed))
  claim if succeeds { towns.are_same(result, typed) }
  claim if succeeds {
    known.has(result) or every town in known { not towns.are_same(town, typed) }
  }

  key = towns.key(typed)
  if known.first_where(town => towns.key(town) == key) is some(spelling) { return spelling }
  check_complete(typed)
  towns.tidy(typed)
}

pub fn check_complete(typed: Town) {
  if not towns.is_complete(typed) {
    fail calls.invalid("\"{typed}\" isn't a town and its two-letter state, as in Memphis, TN.")
  }
}
