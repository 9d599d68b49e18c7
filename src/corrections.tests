import calls { ExportCall, Seen }
import tasks
import test_tabs { BrowserTab, css }
import server/scenarios { TestClient, becomes_true, kill, start, wait }
import ./deals
import ./helpers/examples { home_from, lane_between }
import ./helpers/office { manager, office_with_tusla }
import ./helpers/readings { deal_on, pairs_for, pairs_on, ranking_for, ranking_on }
import ./helpers/requests {
  add_load, add_trip, adding_load, correcting_town, pairing, release_trip, removing_trip, selling,
  sign,
}
import ./history
import ./loads { ListedLoad }
import ./main { play }
import ./prospects
import ./shippers
import ./trips

with scenarios

// Every trip, load and pair, in words.
fn rows_for(viewer: TestClient) -> List<Text> {
  trips = viewer.send(Server.trips.list())
    .map(it => "{it.plan.truck}: {it.plan.lane.text()}, {it.plan.miles}")
  loads = viewer.send(Server.shippers.list()).flat_map(shipper => {
    viewer.send(Server.loads.list(shipper.id))
      .map(it => "{shipper.details.name}: {it.load.lane.text()}")
  })

  trips + loads + pairs_for(viewer)
}

// Checks that a correction is refused for this reason, and that nothing has changed.
fn expect_refusal(asker: TestClient, town: Town, typed: Town, reason: Str) {
  before = rows_for(asker)
  expect asker.send(correcting_town(town, typed)) fails e and e.message == reason
  expect rows_for(asker) == before
}

test "a town is counted and corrected at either end of a trip, a load or a pair" {
  play(() => {
    office = office_with_tusla()
    office.dee.send(pairing("Nixa, MO", "Springfield, MO", 12))
    office.dee.send(pairing("Springfield, MO", "Willard, MO", 10))
    _ = add_trip(office.dee, lane_between("Springfield, MO", "Joplin, MO"), 70, "3")
    _ = add_load(office.sue, office.bolt, lane_between("Springfield, MO", "Rolla, MO", :friday))
    expect office.meg.send(Server.corrections.uses("Springfield, MO"))
      == Uses { trips: 4, loads: 5, pairs: 2 }

    expect office.meg.send(correcting_town("Springfield, MO", "battlefield mo"))
      == "Battlefield, MO"
    kill()
    start([])
    expect rows_for(office.sam) == [
      "12: Memphis, TN → Battlefield, MO, Tuesday, Dry van, 285",
      "8: Tusla, OK → Battlefield, MO, Tuesday, Dry van, 180",
      "8: Tusla, OK → Battlefield, MO, Thursday, Dry van, 180",
      "3: Battlefield, MO → Joplin, MO, Tuesday, Dry van, 70",
      "Acme: Tulsa, OK → Battlefield, MO, Tuesday, Dry van",
      "Acme: Tulsa, OK → Battlefield, MO, Thursday, Dry van",
      "Bolt: Memphis, TN → Battlefield, MO, Tuesday, Dry van",
      "Bolt: Battlefield, MO → Rolla, MO, Friday, Dry van",
      "Cask: Catoosa, OK → Battlefield, MO, Tuesday, Dry van",
      "Battlefield, MO and Nixa, MO: 12",
      "Battlefield, MO and Willard, MO: 10",
      "Catoosa, OK and Tusla, OK: 14",
    ]
  })
}

test "a better spelling of the same town is then the one in use" {
  play(() => {
    office = office_with_tusla()
    (meg, sam) = (office.meg, office.sam)
    _ = add_trip(office.dee, home_from("St louis, MO", :tuesday), 215, "7")
    sam.send(adding_load(office.acme, home_from("St. Louis, MO", :tuesday)))
    office.sue.send(adding_load(office.bolt, home_from("St. Louis, MO", :tuesday)))
    expect rows_for(sam).count(it => it.contains("St louis, MO")) == 3
    expect ranking_for(sam) == ["Bolt 500", "Acme 215", "Cask 166"]

    _ = meg.send(correcting_town("St louis, MO", "St. Louis, MO"))
    expect rows_for(sam).count(it => it.contains("St. Louis, MO")) == 3
    expect ranking_for(sam) == ["Bolt 500", "Acme 215", "Cask 166"]

    sam.send(adding_load(office.acme, home_from("saint louis mo", :friday)))
    expect rows_for(sam).has("Acme: St. Louis, MO → Springfield, MO, Friday, Dry van")
    expect_refusal(
      manager("Max"),
      "St louis, MO",
      "Saint Louis, MO",
      "St louis, MO is no longer in use.",
    )
  })
}

test "when two towns become one, their own pair goes, and the other town's pairs stay" {
  play(() => {
    office = office_with_tusla()
    office.dee.send(pairing("Tulsa, OK", "Catoosa, OK", 16))
    office.dee.send(pairing("Tulsa, OK", "Tusla, OK", 1))
    office.dee.send(pairing("Tusla, OK", "Owasso, OK", 13))
    typed: Town = each("Tulsa, OK", "TUL-sa ok")
    expect office.meg.send(correcting_town("Tusla, OK", typed)) == "Tulsa, OK"
    expect pairs_for(office.sam)
      == ["Catoosa, OK and Tulsa, OK: 16", "Owasso, OK and Tulsa, OK: 13"]
    expect ranking_for(office.sam) == ["Acme 360", "Bolt 285", "Cask 164"]
  })
}

test "two towns don't become one while a load or a trip runs between them" {
  play(() => {
    office = office_with_tusla()
    (meg, dee, sam) = (office.meg, office.dee, office.sam)
    lane = each(lane_between("Tulsa, OK", "Tusla, OK"), lane_between("Tusla, OK", "Tulsa, OK"))
    why = "on Tuesday between Tusla, OK and Tulsa, OK, so they can't be made one town."
    if each(true, false) {
      id = add_load(sam, office.acme, lane)
      expect_refusal(meg, "Tusla, OK", "Tulsa, OK", "Acme has a load {why}")
      sam.send(Server.loads.remove(Seen.of(ListedLoad { id, lane })))
    } else {
      id = add_trip(dee, lane, 5, "40")
      expect_refusal(meg, "Tusla, OK", "tulsa ok", "Truck 40 has a trip {why}")
      dee.send(removing_trip(dee, id))
    }

    expect meg.send(correcting_town("Tusla, OK", "Tulsa, OK")) == "Tulsa, OK"
  })
}

test "a town's old name isn't remembered" {
  play(() => {
    office = office_with_tusla()
    sam = office.sam
    _ = office.meg.send(correcting_town("Catoosa, OK", "claremore ok"))
    expect rows_for(sam).has("Cask: Claremore, OK → Springfield, MO, Tuesday, Dry van")
    expect pairs_for(sam) == ["Claremore, OK and Tusla, OK: 14"]

    sam.send(adding_load(office.acme, home_from("Catoosa, OK", :tuesday)))
    expect rows_for(sam).has("Acme: Catoosa, OK → Springfield, MO, Tuesday, Dry van")
    expect ranking_for(sam) == ["Bolt 285", "Cask 166", "Acme 0"]
  })
}

test "only a manager corrects a town, to a real one, and the same spelling changes nothing" {
  play(() => {
    office = office_with_tusla()
    for other in [copy office.dee, copy office.sam] {
      expect_refusal(other, "Tusla, OK", "Tulsa, OK", "Only a manager can do that.")
    }

    no_state = "\"Tulsa, KO\" isn't a town and its two-letter state, as in Memphis, TN."
    expect_refusal(office.meg, "Tusla, OK", "Tulsa, KO", no_state)
    before = rows_for(office.meg)
    expect office.meg.send(correcting_town("Tusla, OK", each("Tusla, OK", "tusla ok")))
      == "Tusla, OK"
    expect rows_for(office.meg) == before
  })
}

test "of two managers who correct one town at the same moment, exactly one succeeds" {
  play(() => {
    office = office_with_tusla()
    people = [copy office.meg, manager("Max")]
    names: List<Town> = ["Tulsa, OK", "Owasso, OK"]
    simulate(only: [], () => {
      statuses = tasks.map_index(
        2,
        i => people[i].post_call(correcting_town("Tusla, OK", names[i])).status(),
      )
      expect statuses == [200, 400] or statuses == [400, 200]
      name = names[if statuses[0] == 200 { 0 } else { 1 }]
      expect pairs_for(office.sam) == ["Catoosa, OK and {name}: 14"]
      expect rows_for(office.sam).count(it => it.starts_with("8: {name}")) == 2
    })
  })
}

test "a correction is saved whole or not at all, even if the server crashes or its disk fails" {
  play(() => {
    office = office_with_tusla()
    (before, correction) = (rows_for(office.sam), correcting_town("Springfield, MO", "Nixa, MO"))
    office.dee.send(pairing("Ozark, MO", "Springfield, MO", 15))
    _ = simulate(() => office.meg.post_call(correction))
    kill()
    start([])
    rows = rows_for(office.sam)
    expect rows == before + [Text("Ozark, MO and Springfield, MO: 15")]
      or rows
        == before.map(it => it.replace("Springfield", "Nixa"))
          + [Text("Nixa, MO and Ozark, MO: 15")]
  })
}

// ## Deals

test "a town of a sold trip or a sold load only becomes another once the trip is released" {
  play(() => {
    office = office_with_tusla()
    (meg, dee) = (office.meg, office.dee)
    sign(office.sue, office.tulsa_trip, office.cask_load)
    town: Town = each("Tusla, OK", "Catoosa, OK", "Springfield, MO")
    name: Town = if town == "Tusla, OK" { "Tulsa, OK" } else { "Claremore, OK" }
    reason =
      "The deal with Cask starts or ends in {town}. A dispatcher has to release its trip first."
    expect_refusal(meg, town, name, reason)
    expect meg.send(correcting_town(town, town)) == town

    release_trip(dee, office.tulsa_trip)
    expect meg.send(correcting_town(town, name)) == name
  })
}

test "a deal's towns can be respelled, which leaves the deal and its history as they were" {
  play(() => {
    office = office_with_tusla()
    (meg, trip_id) = (office.meg, office.tulsa_trip)
    sign(office.sue, trip_id, office.cask_load)
    (deal, lines) = (deal_on(meg, trip_id), meg.send(Server.history.latest("")))
    _ = meg.send(correcting_town("Tusla, OK", "TusLa, OK"))
    _ = meg.send(correcting_town("Catoosa, OK", "Ca Toosa, OK"))
    _ = meg.send(correcting_town("Springfield, MO", "Spring Field, MO"))
    kill()
    start([])
    expect meg.send(Server.deals.list())
        .map(it => (it.deal, it.lane.route.text(), it.haul.route.text(), it.haul.removed))
      == [(deal, "TusLa, OK → Spring Field, MO", "Ca Toosa, OK → Spring Field, MO", 166)]
    expect meg.send(Server.history.latest("")) == lines
  })
}

test "a town can join one that a deal has, and the pair that the deal relies on stays" {
  play(() => {
    office = office_with_tusla()
    office.dee.send(pairing("Tulsa, OK", "Catoosa, OK", 150))
    sign(office.sue, office.tulsa_trip, office.cask_load)
    _ = office.meg.send(correcting_town("Tulsa, OK", "Tusla, OK"))
    expect pairs_for(office.sam) == ["Catoosa, OK and Tusla, OK: 14"]
    expect office.sam.send(Server.prospects.list()).totals.filled == 166
  })
}

test "of a sale and a correction of its town at the same moment, exactly one succeeds" {
  play(() => {
    office = office_with_tusla()
    sale = selling(office.sue, office.tulsa_trip, office.cask_load)
    simulate(only: [], () => {
      are_done = tasks.map_index(2, i => {
        if i == 0 { return office.sue.post_call(sale).status() == 200 }
        office.meg.post_call(correcting_town("Tusla, OK", "Tulsa, OK")).status() == 200
      })

      expect are_done[0] != are_done[1]
      page = office.dee.send(Server.trips.one(office.tulsa_trip))
      expect (page.sold is not none) == are_done[0]
      expect page.plan.lane.route.from == if are_done[0] { "Tusla, OK" } else { "Tulsa, OK" }
    })
  })
}

// ## Through the page

// Opens the form, and picks the town from those that it offers.
fn picking(corrector: TestClient, town: Str) -> BrowserTab {
  tab = corrector.open_tab("/nearby")
  tab.click("Correct a town")
  tab.type("Town in use", town.first_bytes(3))
  tab.click(css("[role=option]", text: town))
  tab
}

fn confirm(tab: BrowserTab, typed: Str) {
  tab.type("Its right name", typed)
  tab.click("Correct the name")
}

fn suggested_to(planner: TestClient, typed: Str) -> List<Text> {
  tab = planner.open_tab("/trips")
  tab.click("Add a trip")
  tab.type("Empty from", typed)
  tab.texts(css("[role=option]"))
}

test "a manager corrects a town, and everyone's list follows" with test_tabs {
  play(() => {
    office = office_with_tusla()
    list = office.sam.open_tab("/")
    expect ranking_on(list) == ["1 Bolt 285", "2 Cask 166", "– Acme 0"]
    expect list.texts(css(".stats dd")) == ["645", "451", "0", "$0"]
    expect suggested_to(office.dee, "Tu") == ["Tulsa, OK", "Tusla, OK"]

    tab = picking(office.meg, "Tusla, OK")
    expect tab.texts(css(".uses")) == ["Tusla, OK is in 2 trips, no loads and 1 pair."]
    confirm(tab, "tulsa ok")
    expect tab.is_visible("Tusla, OK is now Tulsa, OK.") and not tab.is_visible("Its right name")
    expect becomes_true(15s, () => ranking_on(list) == ["1 Acme 360", "2 Bolt 285", "3 Cask 166"])
    if each(false, true) {
      kill()
      start([])
      list.reload()
      tab.reload()
    }

    expect ranking_on(list) == ["1 Acme 360", "2 Bolt 285", "3 Cask 166"]
    expect list.texts(css("tbody tr:last-child .chance .badge")) == ["1 rival"]
    expect list.texts(css(".stats dd")) == ["645", "645", "0", "$0"]
    expect pairs_on(tab) == ["Catoosa, OK and Tulsa, OK: 14"]
    expect suggested_to(office.dee, "Tu") == ["Tulsa, OK"]
  })
}

test "only a manager is offered a correction, and a mistake in one is explained" with test_tabs {
  play(() => {
    office = office_with_tusla()
    for other in [copy office.dee, copy office.sam] {
      expect not other.open_tab("/nearby").is_visible("Correct a town")
    }

    (before, tab) = (rows_for(office.meg), picking(office.meg, "Tusla, OK"))
    confirm(tab, "Tulsa")
    expect tab.is_visible("Enter a town and its two-letter state, as in Memphis, TN.")
    confirm(tab, "Tulsa, KO")
    expect tab.is_visible("\"Tulsa, KO\" isn't a town and its two-letter state, as in Memphis, TN.")

    tab.type("Town in use", "Joplin, MO")
    confirm(tab, "Tulsa, OK")
    expect tab.is_visible("Pick a town from the list.")
    tab.type("Town in use", "Tusla, OK")
    confirm(tab, "Tusla, OK")
    expect tab.is_visible("Tusla, OK is unchanged.") and rows_for(office.meg) == before
  })
}

test "the counts follow the town that's picked, and what others do to it" with test_tabs {
  play(() => {
    office = office_with_tusla()
    tab = picking(office.meg, "Catoosa, OK")
    expect tab.texts(css(".uses")) == ["Catoosa, OK is in no trips, 1 load and 1 pair."]
    tab.type("Town in use", "Tusla, OK")
    lane = lane_between("Tulsa, OK", "Tusla, OK")
    id = add_load(office.sam, office.acme, lane)
    expect becomes_true(15s, () => tab.is_visible("Tusla, OK is in 2 trips, 1 load and 1 pair."))
    confirm(tab, "Tulsa, OK")
    expect tab.has_text(css("dialog"), "Acme has a load on Tuesday between")

    office.sam.send(Server.loads.remove(Seen.of(ListedLoad { id, lane })))
    tab.click("Correct the name")
    expect pairs_on(tab) == ["Catoosa, OK and Tulsa, OK: 14"]
  })
}

test "a second manager is told that the town has gone, and a seller sees its new name"
    with test_tabs {
  play(() => {
    office = office_with_tusla()
    (megs, maxs) = (picking(office.meg, "Tusla, OK"), picking(manager("Max"), "Tusla, OK"))
    sues = office.sue.open_tab("/sell/{office.tulsa_trip}/{office.cask_load}")
    confirm(megs, "Tulsa, OK")
    wait(each(0s, 15s))
    confirm(maxs, "Tulsa, OK")
    expect maxs.is_visible("Tusla, OK is no longer in use.")

    sues.reload()
    expect sues.is_visible("Trip: Tulsa, OK → Springfield, MO")
    sues.type("Rate for each load, in dollars", "450")
    expect sues.is_visible("That's $2.50 a mile.")
    sues.click("Sell this trip")
    expect sues.is_visible("Sold. That's 166 fewer empty miles a week.")
    sues.visit("/deals")
    expect sues.texts(css("tbody .rate")) == ["$450 $2.50 a mile"]
  })
}

test "a correction whose reply is lost is made once, and isn't then refused" with test_tabs {
  play(() => {
    tab = picking(office_with_tusla().meg, "Tusla, OK")
    tab.set_network(:lost_reply(1))
    confirm(tab, "Tulsa, OK")
    expect becomes_true(30s, () => tab.is_visible("Tusla, OK is now Tulsa, OK."))
  })
}

test "a sold trip's form that's open while its town is respelled is stopped once, and then saves"
    with test_tabs {
  play(() => {
    office = office_with_tusla()
    sign(office.sue, office.tulsa_trip, office.cask_load)
    tab = office.dee.open_tab("/trips/{office.tulsa_trip}")
    tab.click("Edit trip")
    tab.type("Miles", "182")
    _ = office.meg.send(correcting_town("Tusla, OK", "TusLa, OK"))
    (delay, since) = each((0s, "you saw it"), (15s, "you opened it"))
    wait(delay)
    tab.click("Save trip")
    expect tab.has_text(css("dialog"), "this has changed since {since}")
    tab.click("Save trip")
    expect rows_for(office.dee).has("8: TusLa, OK → Springfield, MO, Tuesday, Dry van, 182")
  })
}
