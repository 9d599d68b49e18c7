import ../share/lanes { Route }
import ./helpers/examples { home_from, lane_between, memphis, nearby_of }

fn around_memphis() -> Nearby {
  nearby_of([
    ("Memphis, TN", "West Memphis, AR", 9),
    ("Springfield, MO", "Nixa, MO", 12),
    ("Marion, AR", "West Memphis, AR", 6),
  ])
}

test "a load removes a trip's miles, less those of the pair at each end" {
  (from, to, miles, removed) = each<(Town, Town, Miles, Int)>(
    ("Memphis, TN", "Springfield, MO", 285, 285),
    ("West Memphis, AR", "Springfield, MO", 285, 276),
    ("Memphis, TN", "Nixa, MO", 285, 273),
    ("West Memphis, AR", "Nixa, MO", 285, 264),
    ("West Memphis, AR", "Nixa, MO", 22, 1),
    ("West Memphis, AR", "Nixa, MO", 21, 0),
    ("West Memphis, AR", "Nixa, MO", 1, 0),
    ("Marion, AR", "Springfield, MO", 285, 0),  // Pairs don't chain.
    ("Nixa, MO", "West Memphis, AR", 285, 0),
  )
  expect miles_removed(around_memphis(), lane_between(from, to), memphis(), miles) == removed

  // A pair works both ways.
  expect miles_removed(around_memphis(), memphis(), lane_between(from, to), miles) == removed
}

test "a load that starts where a trip ends, or ends where it starts, never matches" {
  nearby = nearby_of([
    ("Branson, MO", "Springfield, MO", 20),
    ("Branson, MO", "Harrison, AR", 1),
    ("Nixa, MO", "Springfield, MO", 1),
  ])
  load = each(
    lane_between("Springfield, MO", "Branson, MO"),
    lane_between("Springfield, MO", "Nixa, MO"),
    lane_between("Harrison, AR", "Branson, MO"),
  )
  expect miles_removed(nearby, load, lane_between("Branson, MO", "Springfield, MO"), 45) == 0
}

fn truck_12() -> TripToFill { TripToFill { id: "12", lane: memphis(), miles: 285 } }

test "a load matches only if its direction, towns, weekday and trailer all fit" {
  trip = memphis()
  expect matches(around_memphis(), home_from("Memphis, TN", :tuesday, :dry_van), truck_12())

  other = each(
    Lane { ..trip, route: Route { from: trip.route.to, to: trip.route.from } },
    Lane { ..trip, route: Route { ..trip.route, from: "Memphis, TX" } },
    Lane { ..trip, route: Route { ..trip.route, to: "Springfield, IL" } },
    Lane { ..trip, weekday: :wednesday },
    Lane { ..trip, trailer: :reefer },
  )
  expect not matches(around_memphis(), other, truck_12())
}

test "a near miss is off in just one way" {
  (nearby, trip) = (around_memphis(), truck_12())
  load = each(memphis(), lane_between("West Memphis, AR", "Nixa, MO"))
  expect near_miss(nearby, Lane { ..load, weekday: :monday }, trip) == :weekday
  expect near_miss(nearby, Lane { ..load, trailer: :tanker }, trip) == :trailer
  expect near_miss(nearby, Lane { ..load, route: load.route.reversed() }, trip) == :direction
  expect near_miss(nearby, Lane { ..load, weekday: :monday, trailer: :tanker }, trip) is none
  expect near_miss(nearby, home_from("Tulsa, OK", :tuesday), trip) is none
}
