// Runs generated days at the office against the server, and against a plain model of the brief.
import calls { Seen }
import server/scenarios { TestClient }
import ./account { signed_in }
import ./deals { deal_on }
import ./loads { add_load }
import ./main { play }
import ./matching { SomeLane }
import ./office { dispatcher }
import ./phone_calls { logging_call }
import ./prospects
import ./sales { sign }
import ./shippers { add_shipper }
import ./state { Miles, Truck }
import ./trips { add_trip }

type Which = Int where 0 <= it <= 2

// A number picks a trip or a load, counting round and round those that there are.
type Step = sell(trip: u8, load: u8) | release(trip: u8) | call(shipper: Which, is_no: Bool)
type Steps = List<Step> where it.size <= 12
type SomeTrips = List<(SomeLane, Miles)> where 1 <= it.size <= 4
type SomeLoads = List<(SomeLane, Which)> where 1 <= it.size <= 6

data Model {
  trips: SomeTrips,
  loads: SomeLoads,
  sold: Map<Int, Int> = Map(),  // each sold trip's load
  said_no: List<Bool> = [false, false, false],
}

fn Model.can_sell(self, trip: Int, load: Int) -> Bool {
  @trips[trip].0 == @loads[load].0 and not @sold.has(trip) and not @sold.values().has(load)
}

// In each lane, a shipper with n unsold loads would fill the n longest open trips.
fn Model.miles_for(self, shipper: Which) -> Int {
  if @said_no[shipper] { return 0 }
  var total = 0
  for lane in SomeLane.all {
    var open = List<Int>(), wanted = 0
    for at, trip in @trips {
      if trip.0 == lane and not @sold.has(at) { open.push(trip.1) }
    }

    for at, load in @loads {
      if load == (lane, shipper) and not @sold.values().has(at) { wanted += 1 }
    }

    total += open.sorted().reversed()[..min(wanted, open.size)].sum()
  }

  total
}

fn miles_on_list(viewer: TestClient, shipper_ids: [Text]) -> List<Int> {
  listed = viewer.send(Server.prospects.list()).prospects
  expect listed.map(it => -it.miles) == listed.map(it => -it.miles).sorted()
  shipper_ids.map(id => listed.first_where(it => it.id == id)?.miles else 0)
}

test "the list agrees with the model after every sale, release and call" (
  some_trips: SomeTrips,
  some_loads: SomeLoads,
  steps: Steps,
) with scenarios {
  set_time_limit(5m)
  play(() => {
    (manager, dee) = (signed_in("admin"), dispatcher())
    shipper_ids = [add_shipper(manager, "A"), add_shipper(manager, "B"), add_shipper(manager, "C")]
    load_ids = some_loads.map(((lane, which)) => add_load(manager, shipper_ids[which], lane.lane()))
    trip_ids = List.filled_by(some_trips.size, i => {
      add_trip(
        dee,
        some_trips[i].0.lane(),
        some_trips[i].1,
        Truck.of("{i}") else panic("it's short"),
      )
    })

    var model = Model { trips: some_trips, loads: some_loads }
    for step in steps {
      match step {
        :sell(trip_pick, load_pick) => {
          (trip, load) = (Int(trip_pick) % trip_ids.size, Int(load_pick) % load_ids.size)
          if model.can_sell(trip, load) {
            sign(manager, trip_ids[trip], load_ids[load])
            model.sold[trip] = load
            model.said_no[some_loads[load].1] = false
          } else {
            expect sign(manager, trip_ids[trip], load_ids[load]) fails e and e.kind is :invalid
          }
        }
        :release(trip_pick) => {
          trip = Int(trip_pick) % trip_ids.size
          if model.sold.swap_remove(trip) is not none {
            dee.send(Server.deals.release(Seen.of(deal_on(dee, trip_ids[trip]))))
          }
        }
        :call(which, is_no) => {
          manager.send(logging_call(shipper_ids[which], if is_no { :declined } else { :spoke }))
          model.said_no[which] = is_no
        }
      }

      expect miles_on_list(dee, shipper_ids)
        == [model.miles_for(0), model.miles_for(1), model.miles_for(2)]
    }
  })
}
