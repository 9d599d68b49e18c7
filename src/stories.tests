// Short stories that each cross several screens: README.md's first sale, and some from the owner.
import test_tabs { BrowserTab, css, open_tab }
import server/scenarios { wait }
import ../share/lanes { Lane }
import ./account { sign_in_by_form }
import ./helpers/examples { home_from, march, memphis, tulsa }
import ./helpers/office { Office, empty_office }
import ./helpers/readings { found_by, pairs_on, ranking_for, ranking_on }
import ./helpers/requests {
  add_load, add_shipper, add_trip, logging_call, pairing, renaming_shipper, sign,
}
import ./main { play }
import ./shippers

with scenarios, test_tabs

fn enter_trip(tab: BrowserTab, lane: Lane, miles: Str) {
  tab.click("Trips")
  tab.click("Add a trip")
  tab.type("Empty from", lane.route.from)
  tab.type("Home to", lane.route.to)
  tab.click(lane.weekday.short)
  tab.type("Trailer", lane.trailer.name)
  tab.type("Miles", miles)
  tab.type("Truck", "12")
  tab.click("Save trip")
}

fn enter_shipper(tab: BrowserTab, name: Str, loads: [Lane]) {
  tab.click("Shippers")
  tab.click("Add a shipper")
  tab.type("Company", name)
  tab.click("Save shipper")
  for lane in loads {
    tab.click("Add a load")
    tab.type("Picked up in", lane.route.from)
    tab.type("Delivered to", lane.route.to)
    tab.click(lane.weekday.short)
    tab.type("Trailer", lane.trailer.name)
    tab.click("Save load")
  }
}

test "the first sale in README.md goes as it says" {
  play(() => {
    tab = open_tab("/")
    sign_in_by_form(tab, "admin", "a-password")
    enter_trip(tab, memphis(), "285")
    enter_trip(tab, tulsa(), "180")
    enter_shipper(tab, "Acme", [memphis(), tulsa()])
    enter_shipper(tab, "Bolt", [memphis()])
    tab.click("Prospects")
    expect ranking_on(tab) == ["1 Acme 465", "2 Bolt 285"]

    tab.click("Acme")
    tab.click("Sign {memphis().text()}")
    tab.type("Rate for each load, in dollars", "600")
    tab.click("Sell this trip")
    tab.click("Prospects")
    expect tab.texts(css(".stats dd")) == ["180", "180", "285", "$600"]
    expect ranking_on(tab) == ["1 Acme 180", "– Bolt 0"]
    expect tab.texts(css(".loss")) == ["Was #2. Lost 285 mi to Acme"]
  })
}

// Truck 12 has the only two trips. Acme has a load for each, and Bolt has one from Memphis.
fn office_with_two_rivals() -> Office {
  office = empty_office()
  Office { dee, sam, sue, .. } = office
  (memphis_trip, tulsa_trip) =
    (add_trip(dee, memphis(), 285, "12"), add_trip(dee, tulsa(), 180, "12"))
  (acme, bolt) = (add_shipper(sam, "Acme"), add_shipper(sue, "Bolt"))
  acme_load = add_load(sam, acme, memphis())
  _ = add_load(sam, acme, tulsa())
  _ = add_load(sue, bolt, memphis())
  expect ranking_for(dee) == ["Acme 465", "Bolt 285"]
  Office { ..office, memphis_trip, tulsa_trip, acme, bolt, acme_load }
}

test "a load that's entered twice counts twice, and is sold onto two trips" {
  play(() => {
    Office { dee, sam, memphis_trip, acme, acme_load, .. } = office_with_two_rivals()
    second_trip = add_trip(dee, memphis(), 290, "14")
    second_load = add_load(sam, acme, memphis())
    expect ranking_for(sam) == ["Acme 755", "Bolt 290"]

    sign(sam, memphis_trip, acme_load)
    sign(sam, second_trip, second_load)
    tab = sam.open_tab("/")
    expect tab.texts(css(".stats dd")) == ["180", "180", "575", "$1,200"]
    expect ranking_on(tab) == ["1 Acme 180", "– Bolt 0"]
    expect tab.texts(css(".loss")) == ["Was #2. Lost 290 mi to Acme"]
  })
}

test "a shipper that's added after a sale shows a loss too" {
  play(() => {
    Office { sam, sue, memphis_trip, acme_load, .. } = office_with_two_rivals()
    sign(sam, memphis_trip, acme_load)
    _ = add_load(sue, add_shipper(sue, "Cask"), memphis())

    tab = sue.open_tab("/")
    expect ranking_on(tab) == ["1 Acme 180", "– Bolt 0", "– Cask 0"]
    expect tab.texts(css(".loss")) == ["Was #2. Lost 285 mi to Acme", "Was #2. Lost 285 mi to Acme"]
  })
}

test "a shipper that says no leaves the list, and its planned call still comes due" {
  play(() => {
    Office { sam, acme, .. } = office_with_two_rivals()
    sam.send(logging_call(acme, :spoke, next_call: march(5)))
    sam.send(logging_call(acme, :declined))
    expect sam.send(Server.shippers.one(acme)).shipper.pursuit.next_call == march(5)
    tab = sam.open_tab("/")
    expect ranking_on(tab) == ["1 Bolt 285"]
    expect tab.texts(css(".stats dd")) == ["465", "285", "0", "$0"]
    tab.close()

    wait(96h)
    expect sam.open_tab("/").texts(css(".due strong")) == ["Acme"]
  })
}

test "a shipper that has said no is signed from its own screen, and is back on the list" {
  play(() => {
    Office { sam, memphis_trip, acme, .. } = office_with_two_rivals()
    sam.send(logging_call(acme, :declined))
    tab = sam.open_tab("/trips/{memphis_trip}")
    expect tab.texts(css(".suitor a")) == ["Bolt"]

    tab.visit("/shippers/{acme}")
    expect tab.is_visible("Sign {tulsa().text()}")
    tab.click("Sign {memphis().text()}")
    tab.type("Rate for each load, in dollars", "600")
    tab.click("Sell this trip")
    tab.visit("/")
    expect ranking_on(tab) == ["1 Acme 180", "– Bolt 0"]
  })
}

// Returns the load's id.
fn give_acme_a_nearby_load(office: Office) -> Text {
  office.dee.send(pairing("Memphis, TN", "West Memphis, AR", 9))
  add_load(office.sam, office.acme, home_from("West Memphis, AR", :tuesday))
}

test "a deal is found by its load's town, and by its trip's miles" {
  play(() => {
    office = office_with_two_rivals()
    sign(office.sam, office.memphis_trip, give_acme_a_nearby_load(office))
    sign(office.sue, office.tulsa_trip, add_load(office.sue, office.bolt, tulsa()))

    tab = office.dee.open_tab("/deals")
    expect found_by(tab, "").sorted() == ["Acme", "Bolt"]
    expect found_by(tab, each("West", "285")) == ["Acme"]
  })
}

test "a sold trip lists its buyer's other load, and has no Sign" {
  play(() => {
    office = office_with_two_rivals()
    _ = give_acme_a_nearby_load(office)
    sign(office.sam, office.memphis_trip, office.acme_load)

    tab = office.sam.open_tab("/trips/{office.memphis_trip}")
    expect tab.is_visible("Who could fill it if it's released")
    expect tab.texts(css(".suitor a, .suitor small")) == [
      "Acme",
      "Sam · would remove 465 miles in all",
      "West Memphis, AR → Springfield, MO: 276 miles removed, 9 still empty",
      "Bolt",
      "Sue · would remove 285 miles in all",
    ]
    expect tab.count(css(".suitor .button")) == 0
  })
}

test "a gap between digits makes another name, which a shipper with a deal can't take" {
  play(() => {
    Office { sam, memphis_trip, acme, acme_load, .. } = office_with_two_rivals()
    _ = sam.send(renaming_shipper(sam, acme, "Acme 66"))
    sign(sam, memphis_trip, acme_load)
    expect sam.send(renaming_shipper(sam, acme, "ACME-66")).name == "ACME-66"
    expect sam.send(renaming_shipper(sam, acme, "Acme 6-6")) fails e
      and e.message.ends_with("a dispatcher must first release its trips.")
  })
}

test "in a pair of towns, a capital comes before a small letter" {
  play(() => {
    dee = office_with_two_rivals().dee
    dee.send(pairing("Denton, TX", "DeSoto, TX", 50))
    expect pairs_on(dee.open_tab("/nearby")) == ["DeSoto, TX and Denton, TX: 50"]
  })
}
