import random
import ./helpers/examples { nearby_of }
import ./state { PairMiles }

const some_towns: List<Town> = ["Ava, MO", "Branson, MO", "Cabool, MO", "Dixon, MO", "Eldon, MO"]

fn some_lane(edit dice: random.Rng) -> Lane {
  from = dice.below(some_towns.size)
  to = (from + 1 + dice.below(some_towns.size - 1)) % some_towns.size
  Lane {
    route: Route { from: some_towns[from], to: some_towns[to] },
    weekday: if dice.below(5) == 0 { :friday } else { :monday },
    trailer: if dice.below(5) == 0 { :reefer } else { :dry_van },
  }
}

test "the board gives each load just the miles that a sale would" (seed: u32) {
  var dice = random.new(seed)
  nearby = nearby_of(List.filled_by(dice.below(9), _ => {
    route = some_lane(edit dice).route
    (route.from, route.to, PairMiles(1 + dice.below(150)))
  }))

  trips = List.filled_by(dice.below(8), at => TripToFill {
    id: "{at}",
    lane: some_lane(edit dice),
    miles: 1 + dice.below(400),
  })

  loads = List.filled_by(8, at => FreeLoad { id: "{at}", lane: some_lane(edit dice) })
  expect Board(trips, nearby).gains(loads) == loads.map(load => {
    trips.map(trip => u16(matching.miles_removed(nearby, load.lane, trip.lane, trip.miles)))
  })
}
