import calls { ExportCall }
import tasks
import test_tabs { BrowserTab, css }
import server/scenarios { TestClient, anonymous, becomes_true, kill, start, wait }
import ./account { joined }
import ./helpers/examples { Filler, home_from, memphis, monday_memphis, tulsa }
import ./helpers/office { Office, dispatcher, office_with_a_sale, open_office, salesperson }
import ./helpers/readings { plan_of }
import ./helpers/requests {
  add_load, add_shipper, add_trip, adding_trip, ask_for_release, editing_trip, removing_trip,
  selling, sign,
}
import ./history
import ./main { play }

with scenarios

fn fill_in_trip(tab: BrowserTab) {
  tab.click("Add a trip")
  tab.type("Empty from", "Memphis, TN")
  tab.type("Home to", "Springfield, MO")
  tab.click("Tue")
  tab.type("Trailer", "dry_van")
  tab.type("Miles", "285")
  tab.type("Truck", "12")
}

test "a dispatcher adds a trip on two days, and each day shows its own" with test_tabs {
  play(() => {
    dee = dispatcher()
    _ = add_trip(dee, home_from("Denver, CO", :tuesday, :flatbed), 760, "7")
    tab = dee.open_tab("/trips")
    fill_in_trip(tab)
    tab.click("Fri")
    tab.click("Save trip")

    expect tab.texts(css(".day h2")) == ["Tuesday", "Friday"]
    expect tab.texts(css(".day hgroup p")) == ["1,045 mi empty", "285 mi empty"]
    expect tab.texts(css("[aria-label=Tuesday] .trip strong"))
      == ["Denver, CO → Springfield, MO", "Memphis, TN → Springfield, MO"]
    expect tab.texts(css("[aria-label=Friday] .trip small")) == ["285 mi · Dry van · Truck 12"]
  })
}

test "a mistake in a trip is explained, and nothing is saved" with test_tabs {
  play(() => {
    dee = dispatcher()
    tab = dee.open_tab("/trips")
    fill_in_trip(tab)
    (field, typed, reason) = each(
      ("Empty from", "Memphis", "Enter a town and its two-letter state, as in Memphis, TN."),
      ("Empty from", "springfield mo", "Enter two different towns."),
      ("Miles", "0", "Enter the miles, from 1 to 5,000."),
    )
    tab.type(field, typed)
    tab.click("Save trip")
    expect tab.is_visible(reason) and tab.value(field) == typed
    expect dee.send(Server.trips.list()).is_empty()
  })
}

test "a trip needs a day" with test_tabs {
  play(() => {
    tab = dispatcher().open_tab("/trips")
    fill_in_trip(tab)
    tab.click("Tue")
    tab.click("Save trip")
    expect tab.is_visible("Tick at least one day.")
  })
}

test "a truck's trip can't be entered twice, and then none of the days are saved" {
  play(() => {
    dee = dispatcher()
    _ = add_trip(dee, tulsa(), 180, "A12")
    route = memphis().route
    twice = NewTrips {
      route,
      weekdays: [:monday, :thursday],
      trailer: :reefer,
      miles: 9,
      truck: " a12",
    }

    expect dee.send(Server.trips.add(twice)) fails e
      and e.message == "Truck A12 already comes home empty on Thursday, from Tulsa, OK."
    expect dee.send(Server.trips.list()).size == 1
  })
}

test "a trip is added once, whatever the network does, and outlasts a restart" with test_tabs {
  play(() => {
    dee = dispatcher()
    tab = dee.open_tab("/trips")
    fill_in_trip(tab)
    tab.set_network(each(:lost_request(1), :lost_reply(1)))
    tab.click("Save trip")
    wait(45s)
    expect not tab.is_visible("Save trip")
    kill()
    start([])
    expect dee.send(Server.trips.list()).size == 1
  })
}

test "a salesperson can't add a trip, and a stranger can't see any" with test_tabs {
  play(() => {
    (sam, stranger) = (salesperson("Sam"), joined("mal"))
    expect not sam.open_tab("/trips").is_visible("Add a trip")
    expect sam.send(adding_trip(memphis(), 285, "12")) fails e
      and e.message == "Only a dispatcher or a manager can change the trips."
    expect stranger.send(Server.trips.list()) fails e and e.kind is :forbidden
    expect anonymous().send(Server.trips.list()) fails e and e.kind is :signed_out
  })
}

test "a dispatcher corrects a trip, and then removes it" with test_tabs {
  play(() => {
    dee = dispatcher()
    id = add_trip(dee, memphis(), 285, "12")
    tab = dee.open_tab("/trips/{id}")
    tab.click("Edit trip")
    tab.type("Day", "friday")
    tab.type("Miles", "290")
    tab.click("Save trip")
    expect tab.texts(css(".stats dd")) == ["Friday", "Dry van", "290", "12"]

    tab.click("Remove trip")
    tab.click("Remove")
    expect tab.address() == "/trips" and dee.send(Server.trips.list()).is_empty()
    tab.visit("/trips/{id}")
    expect tab.is_visible("That trip has been removed.")
  })
}

test "a dispatcher whose screen is behind can't overwrite or remove another's change" {
  play(() => {
    (dee, dan) = (dispatcher(), dispatcher("Dan"))
    id = add_trip(dee, memphis(), 285, "12")
    (late_edit, late_removal) = (editing_trip(dan, id, truck: "9"), removing_trip(dan, id))
    _ = dee.send(editing_trip(dee, id, miles: 300))

    expect dan.send(late_edit) fails e and e.code == "changed_elsewhere"
    expect dan.send(late_removal) fails e and e.code == "changed_elsewhere"
    expect plan_of(dan, id) == Plan { lane: memphis(), miles: 300, truck: "12" }
  })
}

test "a town that's in use is offered once, as someone types" with test_tabs {
  play(() => {
    dee = dispatcher()
    _ = add_trip(dee, home_from("St. Louis, MO", :monday), 215, "1")
    dee.send(adding_trip(home_from("saint louis mo", :friday), 215, "1"))
    _ = add_trip(dee, tulsa(), 180, "2")
    tab = dee.open_tab("/trips")
    tab.click("Add a trip")
    tab.type("Empty from", "lou")
    expect tab.texts(css("[role=option]")) == ["St. Louis, MO"]
    tab.click("St. Louis, MO")
    expect tab.value("Empty from") == "St. Louis, MO"
  })
}

test "the week shows which trips are sold, and counts only the others as empty" with test_tabs {
  play(() => {
    office = open_office()
    tab = office.sue.open_tab("/trips")
    expect tab.texts(css(".state"))
      == ["Empty 1 prospect", "Empty No prospects", "Empty 2 prospects", "Empty 1 prospect"]

    sign(office.sam, office.memphis_trip, office.acme_load)
    tab.reload()
    expect tab.texts(css("[aria-label=Tuesday] .state")) == ["Empty No prospects", "Contract Acme"]
    expect tab.texts(css(".day hgroup p")) == ["215 mi empty", "760 mi empty", "180 mi empty"]
  })
}

test "a trip can't be moved to a day on which its truck already has one" {
  play(() => {
    office = open_office()
    thursday = Lane { ..memphis(), weekday: :thursday }
    expect office.dee.send(editing_trip(office.dee, office.memphis_trip, lane: thursday)) fails e
      and e.message == "Truck 12 already comes home empty on Thursday, from Tulsa, OK."
  })
}

test "a truck's trip isn't entered twice by writing its number another way" {
  play(() => {
    office = open_office()
    expect office.dee.send(adding_trip(memphis(), 285, each("#12", "12\u{200b}"))) fails e
      and e.message == "Truck 12 already comes home empty on Tuesday, from Memphis, TN."
  })
}

test "a new or edited trip is refused just when its truck has another's letters and digits" (
  before: Filler,
  between: Filler,
  after: Filler,
  is_twin: Bool,
) {
  play(() => {
    dee = dispatcher()
    _ = add_trip(dee, memphis(), 285, "T-12")
    id = add_trip(dee, memphis(), 285, "7")
    number = if is_twin { 12 } else { 120 }
    truck: Truck = "{before.written}t{between.written}{number}{after.written}"
    reply = if each(true, false) {
      dee.post_call(adding_trip(memphis(), 285, truck))
    } else {
      dee.post_call(editing_trip(dee, id, truck: truck))
    }

    expect reply.status() == if is_twin { 400 } else { 200 }
  })
}

// ## A sold trip's truck

const truck_refusal = "Only a dispatcher can change the truck of a trip that has been sold."

test "a manager can correct a sold trip's miles, but can't free its truck" {
  play(() => {
    office = office_with_a_sale()
    (meg, id) = (office.meg, office.memphis_trip)
    swap = editing_trip(meg, id, miles: 290, truck: each<Truck>("99", "#12", "12 "))
    expect meg.send(swap) fails e and e.message == truck_refusal
    expect plan_of(meg, id) == Plan { lane: monday_memphis(), miles: 285, truck: "12" }
    expect meg.send(adding_trip(monday_memphis(), 285, "12")) fails e and e.kind is :invalid

    _ = meg.send(editing_trip(meg, id, miles: 290))
    expect plan_of(meg, id).miles == 290
    expect meg.send(Server.history.latest("")).entries.size == 1
  })
}

test "a dispatcher changes a sold trip's truck, the history says so, and the deal stays"
    with test_tabs {
  play(() => {
    office = office_with_a_sale()
    (dee, sam, id) = (office.dee, office.sam, office.memphis_trip)
    ask_for_release(sam, id, "Slow to pay.")
    sold = dee.send(Server.trips.one(id)).sold
    tab = dee.open_tab("/trips/{id}")
    tab.click("Edit trip")
    tab.type("Truck", "99")
    tab.click("Save trip")

    expect tab.texts(css(".event p")) == [
      "Dee changed Acme's trip from truck 12 to truck 99.",
      "Sam asked for a release from Acme: Slow to pay.",
      "Sam signed Acme to a contract at $600 a load.",
    ]
    expect dee.send(Server.trips.one(id)).sold == sold
    expect tab.is_visible("A release has been asked for: Slow to pay.")
    dee.send(adding_trip(monday_memphis(), 285, "12"))
  })
}

test "a sold trip can't be given a truck that has another trip that day, and no line is added" {
  play(() => {
    office = office_with_a_sale()
    (dee, id) = (office.dee, office.memphis_trip)
    dee.send(adding_trip(monday_memphis(), 285, "14"))
    expect dee.send(editing_trip(dee, id, truck: "#14")) fails e
      and e.message == "Truck 14 already comes home empty on Monday, from Memphis, TN."
    expect dee.send(Server.history.latest("")).entries.size == 1
  })
}

test "a manager's form offers the truck of an open trip, and not of a sold one" with test_tabs {
  play(() => {
    office = office_with_a_sale()
    tab = office.meg.open_tab("/trips/{add_trip(office.dee, monday_memphis(), 285, "14")}")
    tab.click("Edit trip")
    tab.type("Truck", "15")
    tab.click("Save trip")
    expect tab.texts(css(".stats dd")) == ["Monday", "Dry van", "285", "15"]

    tab.visit("/trips/{office.memphis_trip}")
    tab.click("Edit trip")
    expect tab.texts(css("dialog label")) == ["Miles"]
    expect tab.is_visible("It has truck 12, which only a dispatcher can change.")
    tab.type("Miles", "290")
    tab.click("Save trip")
    expect tab.texts(css(".stats dd")) == ["Monday", "Dry van", "290", "12"]
    expect office.meg.send(Server.history.latest("")).entries.size == 1
  })
}

// Meg types this truck and 290 miles for truck 14's trip, which Sue then sells.
fn edit_during_sale(office: Office, truck: Str) -> (BrowserTab, Text) {
  id = add_trip(office.dee, monday_memphis(), 285, "14")
  load_id = add_load(office.sue, add_shipper(office.sue, "Birch"), monday_memphis())
  tab = office.meg.open_tab("/trips/{id}")
  tab.click("Edit trip")
  tab.type("Truck", truck)
  tab.type("Miles", "290")
  sign(office.sue, id, load_id)
  (tab, id)
}

const locked_notice = "It has truck 14, which only a dispatcher can change."

test "a manager's new truck is refused with the rest of the edit, if the trip was sold meanwhile"
    with test_tabs {
  play(() => {
    office = office_with_a_sale()
    (tab, id) = edit_during_sale(office, "15")
    has_heard = each(false, true)
    if has_heard { wait(15s) }
    expect tab.is_visible(locked_notice) == has_heard
    tab.click("Save trip")
    wait(15s)
    expect tab.is_visible(truck_refusal)
    expect plan_of(office.dee, id) == Plan { lane: monday_memphis(), miles: 285, truck: "14" }

    // She has been told, and can go on with the miles alone.
    tab.click("Save trip")
    expect tab.texts(css(".stats dd")) == ["Monday", "Dry van", "290", "14"]
  })
}

test "a truck's field that was blank when the trip was sold doesn't stop a manager's form"
    with test_tabs {
  play(() => {
    (tab, _) = edit_during_sale(office_with_a_sale(), "")
    expect becomes_true(15s, () => tab.is_visible(locked_notice))
    tab.click("Save trip")
    expect tab.texts(css(".stats dd")) == ["Monday", "Dry van", "290", "14"]
  })
}

test "a manager's change of truck at the moment of a sale is saved before it, or not at all" {
  play(() => {
    office = open_office()
    (meg, id) = (office.meg, office.memphis_trip)
    swap = editing_trip(meg, id, truck: "99")
    sale = selling(office.sam, id, office.acme_load)
    simulate(only: [], () => {
      statuses = tasks.map_index(2, i => {
        if i == 0 { meg.post_call(swap).status() } else { office.sam.post_call(sale).status() }
      })

      truck = plan_of(meg, id).truck
      expect (statuses == [200, 200] and truck == "99")
        or (statuses == [403, 200] and truck == "12")
      expect meg.send(Server.history.of_trip(id)).size == 1
    })
  })
}

// ## An edit that a sale overtakes

const dropped_notice =
  "This trip has been sold, so your edit wasn't saved. The form is back to the trip as it's saved."

test "none of an edit that moves a trip is saved once it's sold, however late the form hears"
    with test_tabs {
  play(() => {
    office = open_office()
    (dee, id) = (office.dee, office.memphis_trip)
    tab = dee.open_tab("/trips/{id}")
    tab.click("Edit trip")
    if each(true, false) {
      tab.type("Empty from", "Dallas, TX")
      tab.type("Miles", "425")
    } else {
      tab.type("Day", "friday")
    }

    tab.type("Truck", "40")
    sign(office.sue, id, office.bolt_load)
    wait(each(0s, 15s))
    for _ in 0..2 {
      tab.click("Save trip")
      expect plan_of(dee, id) == Plan { lane: memphis(), miles: 285, truck: "12" }
      expect tab.is_visible(dropped_notice)
      expect (tab.value("Miles"), tab.value("Truck")) == ("285", "12")
      wait(15s)
    }

    tab.click("Cancel")
    expect tab.is_visible("$600 a load, which is $2.11 a mile.")
    expect tab.texts(css(".event p")) == ["Sue signed Bolt to a contract at $600 a load."]
  })
}

test "the refusal to move a sold trip has the code that open pages know it by" {
  play(() => {
    Office { dee, memphis_trip, .. } = office_with_a_sale()
    expect dee.send(editing_trip(dee, memphis_trip, lane: tulsa())) fails e
      and e.code == "trip_sold"
  })
}

test "an edit of only the miles is saved though the trip has just been sold" with test_tabs {
  play(() => {
    office = open_office()
    tab = office.dee.open_tab("/trips/{office.memphis_trip}")
    tab.click("Edit trip")
    tab.type("Miles", "290")
    sign(office.sue, office.memphis_trip, office.bolt_load)
    wait(each(0s, 15s))
    tab.click("Save trip")
    expect tab.texts(css(".stats dd")) == ["Tuesday", "Dry van", "290", "12"]
    expect tab.is_visible("$600 a load, which is $2.07 a mile.")
  })
}

table Typing | field: Str   | text: Str    | moves: Bool {
  miles      | "Miles"      | "290"        | false
  truck      | "Truck"      | "40"         | false
  start      | "Empty from" | "Dallas, TX" | true
  half_start | "Empty from" | "Dall"       | true
  same_start | "Empty from" | "memphis tn" | false
  home       | "Home to"    | "Nixa, MO"   | true
  day        | "Day"        | "friday"     | true
  trailer    | "Trailer"    | "reefer"     | true
}

type Typings = List<Typing> where it.size <= 5

// When Save is pressed. `:sent_first` is pressed before the sale, and arrives after it.
type Timing = at_once | after_hearing | offline | sent_first

test "whatever is typed before a sale, all of it is saved, or none if it moves the trip" (
  typings: Typings,
  timing: Timing,
) with test_tabs {
  set_time_limit(5m)
  play(() => check_edit_during_sale(typings, timing))
}

fn check_edit_during_sale(typings: [Typing], timing: Timing) {
  (dee, sue) = (dispatcher(), salesperson("Sue"))
  id = add_trip(dee, memphis(), 285, "12")
  sale = selling(sue, id, add_load(sue, add_shipper(sue, "Bolt"), memphis()))
  tab = dee.open_tab("/trips/{id}")
  tab.click("Edit trip")
  for typing in typings { tab.type(typing.field, typing.text) }
  is_moved = Map.of(typings, it => (it.field, it.moves)).values().has(true)

  if timing is :offline { tab.set_network(:offline) }
  if timing is :sent_first { tab.set_network(:late_request(5s)) } else { sue.send(sale) }
  if timing is :after_hearing { wait(15s) }
  tab.click("Save trip")
  if timing is :sent_first { sue.send(sale) }
  tab.set_network(:ok)
  wait(45s)

  expect tab.is_visible(dropped_notice) == is_moved
  if is_moved { tab.click("Save trip") }
  expect plan_of(dee, id) == Plan {
    lane: memphis(),
    miles: if typings.has(:miles) and not is_moved { 290 } else { 285 },
    truck: if typings.has(:truck) and not is_moved { "40" } else { "12" },
  }
}

test "a dropped edit is told at once, takes a manager's truck with it, and a new one is saved"
    with test_tabs {
  play(() => {
    office = office_with_a_sale()
    (tab, id) = edit_during_sale(office, each("15", ""))
    tab.type("Trailer", "reefer")
    expect becomes_true(15s, () => tab.is_visible(dropped_notice))
    expect tab.value("Miles") == "285" and tab.is_visible(locked_notice)
    tab.type("Miles", "287")
    tab.click("Save trip")
    expect not tab.is_visible("Save trip")
    expect plan_of(office.dee, id) == Plan { lane: monday_memphis(), miles: 287, truck: "14" }
  })
}

test "someone else's move of a trip just before its sale doesn't drop an edit of the miles"
    with test_tabs {
  play(() => {
    office = open_office()
    (dan, id) = (dispatcher("Dan"), office.memphis_trip)
    friday = Lane { ..memphis(), weekday: :friday }
    load_id = add_load(office.sue, office.bolt, friday)
    tab = office.dee.open_tab("/trips/{id}")
    tab.click("Edit trip")
    tab.type("Miles", "290")

    tab.set_network(:offline)
    _ = dan.send(editing_trip(dan, id, lane: friday))
    wait(1s)
    sign(office.sue, id, load_id)
    tab.set_network(:ok)
    wait(45s)
    expect tab.is_visible("Sold to Bolt") and not tab.is_visible(dropped_notice)
    tab.click("Save trip")  // This is stopped, to show Dan's change.
    tab.click("Save trip")
    expect tab.texts(css(".stats dd")) == ["Friday", "Dry van", "290", "12"]
  })
}
