// A made-up carrier in Springfield, for a manager who wants to try the app before entering their
// own.
import calls
import server/backend { Tx, User }
import ../share/lanes { Lane, Route, Trailer, Weekday }
import ../share/towns { Town }
import ./access
import ./places
import ./state { Load, Shipper, ShipperName, ShortText, State, Trip }

export query is_offered(user: User, db: State) -> Bool {
  access.permit(user, :look)
  access.may(user, :manage) and is_unused(db)
}

export mutation load(user: User, edit db: State, edit tx: Tx) {
  access.permit(user, :manage)
  if not is_unused(db) {
    fail calls.invalid("The sample can't be mixed with trips or shippers of your own.")
  }

  for Trip { lane, miles, truck } in sample_trips {
    invariant if (old db).spells_towns_one_way() { db.spells_towns_one_way() }

    trip = Trip { lane: places.respelled(db, lane), miles, truck }
    db.add_trip(tx.new_id(), trip)
  }

  for Company { name, contact, lanes } in sample_companies {
    invariant if (old db).spells_towns_one_way() { db.spells_towns_one_way() }

    shipper_id = tx.new_id()
    db.shippers.insert(shipper_id, Shipper {
      name,
      contact,
      phone: "417-555-0100",
      owner_id: user.id,
    })

    for typed in lanes {
      invariant if (old db).spells_towns_one_way() { db.spells_towns_one_way() }

      lane = places.respelled(db, typed)
      db.add_load(tx.new_id(), Load { shipper_id, lane })
    }
  }
}

fn is_unused(db: State) -> Bool { db.trips.size() == 0 and db.shippers.size() == 0 }

fn home(from: Town, weekday: Weekday, trailer: Trailer) -> Lane {
  Lane { route: Route { from, to: "Springfield, MO" }, weekday, trailer }
}

const st_louis = home("St. Louis, MO", :monday, :dry_van)
const wichita = home("Wichita, KS", :monday, :flatbed)
const memphis = home("Memphis, TN", :tuesday, :dry_van)
const dallas = home("Dallas, TX", :tuesday, :reefer)
const chicago = home("Chicago, IL", :wednesday, :dry_van)
const little_rock = home("Little Rock, AR", :wednesday, :flatbed)
const tulsa = home("Tulsa, OK", :thursday, :reefer)
const omaha = home("Omaha, NE", :thursday, :reefer)
const nashville = home("Nashville, TN", :friday, :dry_van)
const denver = home("Denver, CO", :friday, :flatbed)

const sample_trips: List<Trip> = [
  Trip { lane: st_louis, miles: 215, truck: "104" },
  Trip { lane: wichita, miles: 250, truck: "211" },
  Trip { lane: memphis, miles: 285, truck: "107" },
  Trip { lane: dallas, miles: 425, truck: "302" },
  Trip { lane: chicago, miles: 510, truck: "104" },
  Trip { lane: little_rock, miles: 215, truck: "211" },
  Trip { lane: tulsa, miles: 180, truck: "302" },
  Trip { lane: omaha, miles: 355, truck: "305" },
  Trip { lane: nashville, miles: 430, truck: "107" },
  Trip { lane: denver, miles: 760, truck: "214" },
]

data Company { name: ShipperName, contact: ShortText, lanes: List<Lane> }

const sample_companies: List<Company> = [
  Company { name: "Lakefront Packaging", contact: "Irena Kowal", lanes: [chicago, st_louis] },
  Company { name: "Delta Paper Mills", contact: "Ray Tibbs", lanes: [memphis, nashville] },
  Company { name: "Red River Produce", contact: "Marisol Vega", lanes: [dallas, tulsa] },
  Company { name: "Calumet Appliance", contact: "Don Okafor", lanes: [chicago] },
  Company { name: "Platte Valley Meats", contact: "Gus Lindqvist", lanes: [omaha] },
  Company { name: "Bluff City Cotton", contact: "Loretta Mays", lanes: [memphis] },
  Company {
    name: "Ouachita Lumber",
    contact: "Hank Pruitt",
    lanes: [little_rock, Lane { ..wichita, weekday: :tuesday }],
  },
  Company {
    name: "Front Range Steel",
    contact: "Tess Navarro",
    lanes: [Lane { ..denver, weekday: :thursday }, Lane { ..denver, trailer: :step_deck }],
  },
]
