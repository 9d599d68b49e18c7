// The people that the scenes share, and the offices that they start in.
import server/scenarios { TestClient }
import ../../share/lanes { Weekday }
import ../nearby
import ../people { invited }
import ./examples {
  home_from, lane_between, memphis, monday_memphis, nixa_pair, tulsa, west_memphis_pair,
}
import ./requests { add_load, add_shipper, add_trip, pairing, sign }

pub fn manager(name: Str) -> TestClient { invited(name, :manager).0 }
pub fn dispatcher(name: Str = "Dee") -> TestClient { invited(name, :dispatcher).0 }
pub fn salesperson(name: Str) -> TestClient { invited(name, :salesperson).0 }

// The staff, and the ids of what they've entered. An id is blank in an office that has no such row.
pub data Office {
  meg: TestClient,
  dee: TestClient,
  sam: TestClient,
  sue: TestClient,
  memphis_trip: Text = "",
  tulsa_trip: Text = "",
  acme: Text = "",  // Sam's
  bolt: Text = "",  // Sue's
  cask: Text = "",  // Sue's
  acme_load: Text = "",
  acme_tulsa_load: Text = "",
  bolt_load: Text = "",
  cask_load: Text = "",
}

// Every office starts as this one, with its staff and nothing entered.
pub fn empty_office() -> Office {
  Office {
    meg: manager("Meg"),
    dee: dispatcher(),
    sam: salesperson("Sam"),
    sue: salesperson("Sue"),
  }
}

// Acme and Bolt are rivals for the 285 miles from Memphis. Acme could also fill the 180 from Tulsa,
// and only Cask could fill the 215 from St. Louis. Nobody wants the 760 from Denver.
pub fn open_office() -> Office {
  office = empty_office()
  Office { dee, sam, sue, .. } = office
  st_louis = home_from("St. Louis, MO", :monday, :flatbed)
  memphis_trip = add_trip(dee, memphis(), 285, "12")
  tulsa_trip = add_trip(dee, tulsa(), 180, "12")
  _ = add_trip(dee, st_louis, 215, "7")
  _ = add_trip(dee, home_from("Denver, CO", :tuesday), 760, "7")

  (cask, bolt, acme) =
    (add_shipper(sue, "Cask"), add_shipper(sue, "Bolt"), add_shipper(sam, "Acme"))
  cask_load = add_load(sue, cask, st_louis)
  acme_tulsa_load = add_load(sam, acme, tulsa())
  (acme_load, bolt_load) = (add_load(sam, acme, memphis()), add_load(sue, bolt, memphis()))
  Office {
    ..office,
    memphis_trip,
    tulsa_trip,
    acme,
    bolt,
    cask,
    acme_load,
    acme_tulsa_load,
    bolt_load,
    cask_load,
  }
}

// Sam has sold the only trip, truck 12's from Memphis on Monday, to Acme at $600.
pub fn office_with_a_sale() -> Office {
  office = empty_office()
  Office { dee, sam, .. } = office
  (memphis_trip, acme) = (add_trip(dee, monday_memphis(), 285, "12"), add_shipper(sam, "Acme"))
  acme_load = add_load(sam, acme, monday_memphis())
  sign(sam, memphis_trip, acme_load)
  Office { ..office, memphis_trip, acme, acme_load }
}

// The only trip is truck 12's 285 miles from Memphis. Bolt has a load between the same towns, Acme
// has one from West Memphis, and Cask has one from West Memphis to Nixa.
pub fn office_with_pairs() -> Office {
  office = empty_office()
  Office { dee, sam, sue, .. } = office
  memphis_trip = add_trip(dee, memphis(), 285, "12")
  for pair in [west_memphis_pair(), nixa_pair()] { dee.send(Server.nearby.add(pair)) }

  (acme, bolt, cask) =
    (add_shipper(sam, "Acme"), add_shipper(sue, "Bolt"), add_shipper(sue, "Cask"))
  acme_load = add_load(sam, acme, home_from("West Memphis, AR", :tuesday))
  bolt_load = add_load(sue, bolt, memphis())
  cask_load = add_load(sue, cask, lane_between("West Memphis, AR", "Nixa, MO"))
  Office { ..office, memphis_trip, acme, bolt, cask, acme_load, bolt_load, cask_load }
}

// Truck 8's two trips from Tulsa were entered as "Tusla", so Acme's loads match nothing.
// `tulsa_trip` is Tuesday's. Cask's load is from Catoosa, which is paired with Tusla, and Bolt's
// matches truck 12's trip from Memphis.
pub fn office_with_tusla() -> Office {
  office = empty_office()
  Office { dee, sam, sue, .. } = office
  memphis_trip = add_trip(dee, memphis(), 285, "12")
  tulsa_trip = add_trip(dee, home_from("Tusla, OK", :tuesday), 180, "8")
  _ = add_trip(dee, home_from("Tusla, OK", :thursday), 180, "8")

  (acme, bolt, cask) =
    (add_shipper(sam, "Acme"), add_shipper(sue, "Bolt"), add_shipper(sue, "Cask"))
  for day in [Weekday.tuesday, :thursday] { _ = add_load(sam, acme, home_from("Tulsa, OK", day)) }
  bolt_load = add_load(sue, bolt, memphis())
  cask_load = add_load(sue, cask, home_from("Catoosa, OK", :tuesday))
  dee.send(pairing("Catoosa, OK", "Tusla, OK", 14))
  Office { ..office, memphis_trip, tulsa_trip, acme, bolt, cask, bolt_load, cask_load }
}
