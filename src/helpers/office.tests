// The people that the scenes share, and the offices that they start in.
import server/scenarios { TestClient }
import ../../share/lanes { Weekday }
import ../nearby
import ../people { invited }
import ./examples { home_from, lane_between, listed_pair, memphis, monday_memphis, nixa_pair, tulsa, west_memphis_pair }
import ./requests { add_load, add_shipper, add_trip, sign }

pub fn dispatcher(name: Str = "Dee") -> TestClient { invited(name, :dispatcher).0 }
pub fn meg_the_manager() -> TestClient { invited("Meg", :manager).0 }
pub fn salesperson(name: Str) -> TestClient { invited(name, :salesperson).0 }

pub data Office {
  dee: TestClient,
  sam: TestClient,
  sue: TestClient,
  memphis_trip: Text,
  tulsa_trip: Text,
  acme: Text,
  acme_load: Text,  // from Memphis
  acme_tulsa_load: Text,
  bolt: Text,
  bolt_load: Text,
  cask: Text,
}

// Sam's Acme and Sue's Bolt are rivals for the 285 miles from Memphis. Acme could also fill the 180
// from Tulsa, and only Sue's Cask could fill the 215 from St. Louis. Nobody wants the 760 from
// Denver.
pub fn open_office() -> Office {
  (dee, sam, sue) = (dispatcher(), salesperson("Sam"), salesperson("Sue"))
  st_louis = home_from("St. Louis, MO", :monday, :flatbed)
  memphis_trip = add_trip(dee, memphis(), 285, "12")
  tulsa_trip = add_trip(dee, tulsa(), 180, "12")
  _ = add_trip(dee, st_louis, 215, "7")
  _ = add_trip(dee, home_from("Denver, CO", :tuesday), 760, "7")

  (cask, bolt, acme) =
    (add_shipper(sue, "Cask"), add_shipper(sue, "Bolt"), add_shipper(sam, "Acme"))
  _ = add_load(sue, cask, st_louis)
  acme_tulsa_load = add_load(sam, acme, tulsa())
  (acme_load, bolt_load) = (add_load(sam, acme, memphis()), add_load(sue, bolt, memphis()))
  Office {
    dee,
    sam,
    sue,
    memphis_trip,
    tulsa_trip,
    acme,
    acme_load,
    acme_tulsa_load,
    bolt,
    bolt_load,
    cask,
  }
}

pub data SmallOffice {
  meg: TestClient,
  max: TestClient,
  dee: TestClient,
  sam: TestClient,
  sue: TestClient,
  sold_trip: Text,
  acme: Text,
}

// Meg and Max are managers. Sam has sold the only trip, truck 12's, to Acme at $600.
pub fn office_with_a_sale() -> SmallOffice {
  (meg, max) = (invited("Meg", :manager).0, invited("Max", :manager).0)
  (dee, sam, sue) = (dispatcher(), salesperson("Sam"), salesperson("Sue"))
  (sold_trip, acme) = (add_trip(dee, monday_memphis(), 285, "12"), add_shipper(sam, "Acme"))
  sign(sam, sold_trip, add_load(sam, acme, monday_memphis()))
  SmallOffice { meg, max, dee, sam, sue, sold_trip, acme }
}

pub data NearbyOffice {
  meg: TestClient,
  dee: TestClient,
  sam: TestClient,
  sue: TestClient,
  trip: Text,
  acme: Text,
  acme_load: Text,
  bolt_load: Text,
  cask: Text,
  cask_load: Text,
}

// The only trip is truck 12's 285 miles from Memphis. Sue's Bolt has a load between the same towns,
// Sam's Acme has one from West Memphis, and Sue's Cask has one from West Memphis to Nixa.
pub fn office_with_pairs() -> NearbyOffice {
  meg = invited("Meg", :manager).0
  (dee, sam, sue) = (dispatcher(), salesperson("Sam"), salesperson("Sue"))
  trip = add_trip(dee, memphis(), 285, "12")
  for pair in [west_memphis_pair(), nixa_pair()] { dee.send(Server.nearby.add(pair)) }
  (acme, bolt, cask) =
    (add_shipper(sam, "Acme"), add_shipper(sue, "Bolt"), add_shipper(sue, "Cask"))
  acme_load = add_load(sam, acme, home_from("West Memphis, AR", :tuesday))
  bolt_load = add_load(sue, bolt, memphis())
  cask_load = add_load(sue, cask, lane_between("West Memphis, AR", "Nixa, MO"))
  NearbyOffice { meg, dee, sam, sue, trip, acme, acme_load, bolt_load, cask, cask_load }
}

pub data TuslaOffice {
  meg: TestClient,
  max: TestClient,
  dee: TestClient,
  sam: TestClient,
  sue: TestClient,
  memphis_trip: Text,
  tusla_trip: Text,  // Tuesday's
  acme: Text,
  bolt: Text,
  bolt_load: Text,
  cask_load: Text,
}

// Truck 8 comes from "Tusla" on two days, so Acme's loads from Tulsa match nothing. Cask's load is
// from Catoosa, which is paired with Tusla. Bolt's matches truck 12's trip from Memphis.
pub fn office_with_tusla() -> TuslaOffice {
  (meg, max) = (invited("Meg", :manager).0, invited("Max", :manager).0)
  (dee, sam, sue) = (dispatcher(), salesperson("Sam"), salesperson("Sue"))
  memphis_trip = add_trip(dee, memphis(), 285, "12")
  tusla_trip = add_trip(dee, home_from("Tusla, OK", :tuesday), 180, "8")
  _ = add_trip(dee, home_from("Tusla, OK", :thursday), 180, "8")
  (acme, bolt, cask) =
    (add_shipper(sam, "Acme"), add_shipper(sue, "Bolt"), add_shipper(sue, "Cask"))
  for day in [Weekday.tuesday, :thursday] { _ = add_load(sam, acme, home_from("Tulsa, OK", day)) }
  bolt_load = add_load(sue, bolt, memphis())
  cask_load = add_load(sue, cask, home_from("Catoosa, OK", :tuesday))
  dee.send(Server.nearby.add(listed_pair("Catoosa, OK", "Tusla, OK", 14)))
  TuslaOffice {
    meg,
    max,
    dee,
    sam,
    sue,
    memphis_trip,
    tusla_trip,
    acme,
    bolt,
    bolt_load,
    cask_load,
  }
}
