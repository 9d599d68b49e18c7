import calls { ExportCall }
import tasks
import test_tabs { BrowserTab, css }
import server/scenarios { TestClient, becomes_true, kill, start, wait }
import ../share/towns { Town }
import ./account { joined, signed_in }
import ./deals
import ./helpers/examples {
  home_from, lane_between, listed_pair, memphis, nixa_pair, west_memphis_pair,
}
import ./helpers/office { dispatcher, office_with_pairs, open_office, salesperson }
import ./helpers/readings { pairs_for, pairs_on, ranking_for, ranking_on }
import ./helpers/requests {
  add_load, add_shipper, add_trip, adding_trip, correcting_pair, editing_trip, pairing,
  release_trip, selling, sign, unpairing,
}
import ./history
import ./loads
import ./main { play }
import ./prospects
import ./trips

with scenarios

test "a dispatcher or a manager adds, corrects and removes a pair, and a restart loses none" {
  play(() => {
    planner = if each(true, false) { dispatcher() } else { signed_in("admin") }
    planner.send(pairing("West Memphis, AR", "Memphis, TN", 9))
    planner.send(pairing("Nixa, MO", "Springfield, MO", 12))
    _ = planner.send(correcting_pair(listed_pair("Memphis, TN", "West Memphis, AR", 9), 150))
    planner.send(unpairing(listed_pair("Springfield, MO", "Nixa, MO", 12)))
    kill()
    start([])
    expect pairs_for(planner) == ["Memphis, TN and West Memphis, AR: 150"]
  })
}

test "a salesperson sees the pairs but can't change them, and a stranger can't see them" {
  play(() => {
    (dee, sam) = (dispatcher(), salesperson("Sam"))
    dee.send(pairing("Nixa, MO", "Springfield, MO", 12))
    seen = listed_pair("Nixa, MO", "Springfield, MO", 12)
    refusals = [
      sam.post_call(pairing("Memphis, TN", "West Memphis, AR", 9)),
      sam.post_call(correcting_pair(seen, 14)),
      sam.post_call(unpairing(seen)),
      joined("mal").post_call(Server.nearby.list()),
    ]
    expect refusals.all(reply => reply.status() == 403)
    expect pairs_for(sam) == ["Nixa, MO and Springfield, MO: 12"]
  })
}

test "a town isn't paired with itself, twice with another, or with one in no state" {
  play(() => {
    dee = dispatcher()
    dee.send(pairing("Memphis, TN", "West Memphis, AR", 9))
    twice = "Memphis, TN and West Memphis, AR are already paired, at 9 miles."
    (one, other, reason) = each<(Town, Town, Text)>(
      ("Memphis, TN", "memphis tn", "Enter two different towns."),
      ("Memphis, TN", "West Memphis, AR", twice),
      ("west memphis ar", "MEMPHIS TN", twice),
      (
        "Santa Fe",
        "Memphis, TN",
        "\"Santa Fe\" isn't a town and its two-letter state, as in Memphis, TN.",
      ),
    )
    expect dee.send(pairing(one, other, each(9, 10))) fails e and e.message == reason
    expect pairs_for(dee) == ["Memphis, TN and West Memphis, AR: 9"]
  })
}

test "a pair's towns take the spellings in use, and a later trip takes the pair's" {
  play(() => {
    dee = dispatcher()
    _ = add_trip(dee, memphis(), 285, "12")
    dee.send(pairing("st. francis ar", "MEMPHIS TN", 40))
    expect pairs_for(dee) == ["Memphis, TN and St. Francis, AR: 40"]
    dee.send(adding_trip(home_from("Saint Francis, AR", :friday), 250, "7"))
    expect dee.send(Server.places.in_use()) == ["Memphis, TN", "Springfield, MO", "St. Francis, AR"]
  })
}

test "a pair that has changed or gone isn't overwritten from a screen that's behind" {
  play(() => {
    dee = dispatcher()
    dee.send(pairing("Nixa, MO", "Springfield, MO", 12))
    seen = listed_pair("Nixa, MO", "Springfield, MO", 12)
    _ = dee.send(correcting_pair(seen, 14))
    expect dee.send(correcting_pair(seen, 13)) fails e and e.code == "changed_elsewhere"
    expect dee.send(unpairing(seen)) fails e and e.code == "changed_elsewhere"
    dee.send(unpairing(ListedPair { ..seen, miles: 14 }))
    expect dee.send(correcting_pair(seen, 13)) fails e
      and e.message == "That pair has been removed."
  })
}

test "of two people who add one pair at the same moment, exactly one succeeds" {
  play(() => {
    people = [dispatcher(), signed_in("admin")]
    attempts = [pairing("Nixa, MO", "Ozark, MO", 6), pairing("ozark mo", "nixa mo", 7)]
    simulate(only: [], () => {
      statuses = tasks.map_index(2, i => people[i].post_call(attempts[i]).status())
      expect statuses == [200, 400] or statuses == [400, 200]
      expect pairs_for(people[0])
        == ["Nixa, MO and Ozark, MO: {if statuses[0] == 200 { 6 } else { 7 }}"]
    })
  })
}

// ## Deals

test "neither a pair nor a trip's miles can be changed so that a deal would remove none" {
  play(() => {
    office = office_with_pairs()
    (dee, meg, trip_id) = (office.dee, office.meg, office.memphis_trip)
    sign(office.sam, trip_id, office.acme_load)
    for planner in [copy dee, copy meg] {
      expect planner.send(unpairing(west_memphis_pair())) fails e
        and e.message
          == "The deal with Acme relies on this pair. A dispatcher has to release its trip first."
    }

    dee.send(unpairing(nixa_pair()))
    none_left = "The deal with Acme would then remove no empty miles."
    expect dee.send(editing_trip(dee, trip_id, miles: 9)) fails e and e.message == none_left
    _ = dee.send(editing_trip(dee, trip_id, miles: 10))
    expect dee.send(correcting_pair(west_memphis_pair(), 10)) fails e and e.message == none_left
    totals = dee.send(Server.prospects.list()).totals
    expect (totals.filled, totals.empty) == (1, 9)
    expect dee.send(Server.history.of_trip(trip_id)).size == 1

    release_trip(dee, trip_id)
    meg.send(unpairing(west_memphis_pair()))
    expect pairs_for(dee).is_empty()
  })
}

test "a sale is refused if its miles or its load's towns have changed since the seller looked" {
  play(() => {
    office = office_with_pairs()
    (dee, sam, load_id) = (office.dee, office.sam, office.acme_load)
    priced = selling(sam, office.memphis_trip, load_id)
    if each(true, false) {
      _ = dee.send(correcting_pair(west_memphis_pair(), each(8, 20)))
    } else {
      // It would remove the same 276 miles.
      dee.send(pairing("Memphis, TN", "Bartlett, TN", 9))
      moved = Edit.of(home_from("West Memphis, AR", :tuesday), home_from("Bartlett, TN", :tuesday))
      _ = sam.send(Server.loads.change(load_id, moved))
    }

    expect sam.send(priced) fails e and e.code == "changed_elsewhere"
    sign(sam, office.memphis_trip, load_id)
  })
}

test "of a sale and a removal of its pair at the same moment, exactly one succeeds" {
  play(() => {
    office = office_with_pairs()
    people = [copy office.sam, copy office.dee]
    attempts = [
      selling(office.sam, office.memphis_trip, office.acme_load),
      unpairing(west_memphis_pair()),
    ]
    simulate(only: [], () => {
      statuses = tasks.map_index(2, i => people[i].post_call(attempts[i]).status())
      expect statuses == [200, 400] or statuses == [400, 200]
      (deals, pairs) = (office.dee.send(Server.deals.list()), pairs_for(office.dee))
      expect (deals.size, pairs.size) == if statuses[0] == 200 { (1, 2) } else { (0, 1) }
    })
  })
}

// ## Through the page

fn enter_pair(tab: BrowserTab, one: Str, other: Str, miles: Str) {
  tab.click("Add a pair")
  tab.type("Town", one)
  tab.type("Nearby town", other)
  tab.type("Miles by road", miles)
  tab.click("Save pair")
}

test "a dispatcher keeps the pairs on their screen, and a salesperson watches" with test_tabs {
  play(() => {
    (tab, watcher) = (dispatcher().open_tab("/"), salesperson("Sam").open_tab("/nearby"))
    tab.click("Nearby")
    expect tab.has_text(css("main"), "No pairs yet")
    enter_pair(tab, "springfield mo", "nixa mo", "12")
    enter_pair(tab, "Jonesboro, AR", "Memphis, TN", "150")
    expect pairs_on(tab)
      == ["Jonesboro, AR and Memphis, TN: 150", "Nixa, MO and Springfield, MO: 12"]

    tab.click("Change Nixa, MO and Springfield, MO")
    tab.click("Correct the miles")
    tab.type("Miles by road", "14")
    tab.click("Save pair")
    tab.click("Change Jonesboro, AR and Memphis, TN")
    tab.click("Remove the pair")
    tab.click("Remove")
    expect pairs_on(tab) == ["Nixa, MO and Springfield, MO: 14"]
    expect becomes_true(15s, () => pairs_on(watcher) == pairs_on(tab))
    expect not watcher.is_visible("Add a pair") and watcher.count(css("tbody button")) == 0
  })
}

test "a mistake in a pair is explained, and nothing is saved" with test_tabs {
  play(() => {
    dee = dispatcher()
    tab = dee.open_tab("/nearby")
    (town, miles, reason) = each(
      ("Marion", "14", "Enter a town and its two-letter state, as in Memphis, TN."),
      ("memphis tn", "1", "Enter two different towns."),
      ("Jonesboro, AR", "0", "Enter the miles, from 1 to 150."),
      ("Jonesboro, AR", "151", "Enter the miles, from 1 to 150."),
    )
    enter_pair(tab, town, "Memphis, TN", miles)
    expect tab.is_visible(reason) and pairs_for(dee).is_empty()
  })
}

fn figures_for(viewer: TestClient) -> (Int, Int) {
  totals = viewer.send(Server.prospects.list()).totals
  (totals.filled, totals.empty)
}

test "a deal from nearby towns shows both routes, and the history keeps them" with test_tabs {
  play(() => {
    office = office_with_pairs()
    (dee, trip_id) = (office.dee, office.memphis_trip)
    load_line = "Load: West Memphis, AR → Nixa, MO"
    both: List<Text> = [
      "Trip: Memphis, TN → Springfield, MO",
      load_line,
      "264 miles removed, 21 still empty",
    ]
    tab = office.sue.open_tab("/sell/{trip_id}/{office.cask_load}")
    expect tab.texts(css(".both-routes p")) == both
    expect tab.texts(css(".setback a")) == ["Bolt", "Acme"]
    expect tab.texts(css(".setback small")) == [
      "From 285 miles in place 1 to the bottom, with no trip to fill",
      "From 276 miles in place 2 to the bottom, with no trip to fill",
    ]
    tab.type("Rate for each load, in dollars", "600")
    tab.click("Sell this trip")
    expect tab.is_visible("Sold. That's 264 fewer empty miles a week.")
    expect tab.is_visible("Fills 264 miles, under contract")
    tab.visit("/")
    expect tab.texts(css(".stats dd")) == ["21", "0", "264", "$600"]

    routes: List<Text> = [memphis().text(), load_line]
    tab.visit("/trips/{trip_id}")
    expect tab.texts(css(".deal .both-routes p")) == both
    expect tab.texts(css(".event small")) == routes
    tab.visit("/deals")
    expect ["Memphis, TN → Springfield, MO", load_line, both[2]].all(
      it => tab.has_text(css("tbody"), it)
    )
    expect tab.texts(css(".event small")) == routes
    tab.visit("/trips")
    expect tab.texts(css(".day hgroup p")) == ["21 mi empty"]

    _ = dee.send(correcting_pair(nixa_pair(), 14))
    expect figures_for(dee) == (262, 23)
    expect dee.send(Server.history.of_trip(trip_id)).size == 1

    release_trip(dee, trip_id)
    expect ranking_for(dee) == ["Bolt 285", "Acme 276", "Cask 262"]
    dee.send(unpairing(west_memphis_pair()))
    dee.send(unpairing(ListedPair { ..nixa_pair(), miles: 14 }))
    for address in ["/deals", "/trips/{trip_id}"] {
      expect dee.open_tab(address).texts(css(".event small")) == routes + routes
    }
  })
}

test "a deal between its trip's own towns shows one route" with test_tabs {
  play(() => {
    office = office_with_pairs()
    expect not office.sue.open_tab("/sell/{office.memphis_trip}/{office.bolt_load}")
      .screen()
      .contains("Load:")
    sign(office.sue, office.memphis_trip, office.bolt_load)
    for address in ["/deals", "/trips/{office.memphis_trip}"] {
      expect not office.sue.open_tab(address).screen().contains("Load:")
    }
  })
}

test "a seller whose miles change under them is stopped, and then sees the new ones"
    with test_tabs {
  play(() => {
    office = office_with_pairs()
    tab = office.sam.open_tab("/sell/{office.memphis_trip}/{office.acme_load}")
    expect tab.is_visible("276 miles removed, 9 still empty")
    tab.type("Rate for each load, in dollars", "600")
    _ = office.dee.send(correcting_pair(west_memphis_pair(), 20))
    wait(each(0s, 15s))
    tab.click("Sell this trip")
    expect becomes_true(15s, () => tab.is_visible("265 miles removed, 20 still empty"))
    expect figures_for(office.dee) == (0, 285)
    tab.click("Sell this trip")
    expect figures_for(office.dee) == (265, 20)
  })
}

test "the forms say whose deal is in the way" with test_tabs {
  play(() => {
    office = office_with_pairs()
    sign(office.sam, office.memphis_trip, office.acme_load)
    none_left = "The deal with Acme would then remove no empty miles."
    tab = office.dee.open_tab("/trips/{office.memphis_trip}")
    tab.click("Edit trip")
    tab.type("Miles", "9")
    tab.click("Save trip")
    expect tab.is_visible(none_left)
    tab.type("Miles", "10")
    tab.click("Save trip")
    expect tab.is_visible("1 mile removed, 9 still empty")

    tab.visit("/nearby")
    tab.click("Change Memphis, TN and West Memphis, AR")
    tab.click("Remove the pair")
    tab.click("Remove")
    expect tab.screen().contains("The deal with Acme relies on this pair.")
    tab.click("Change Memphis, TN and West Memphis, AR")
    tab.click("Correct the miles")
    tab.type("Miles by road", "10")
    tab.click("Save pair")
    expect tab.is_visible(none_left)
  })
}

// ## The list

test "the list counts loads from nearby towns, and follows a pair's removal" with test_tabs {
  play(() => {
    office = office_with_pairs()
    tab = office.sue.open_tab("/")
    expect ranking_on(tab) == ["1 Bolt 285", "2 Acme 276", "3 Cask 264"]
    expect tab.texts(css(".chance .badge")) == ["2 rivals", "2 rivals", "2 rivals"]
    expect tab.texts(css(".stats dd")) == ["285", "285", "0", "$0"]

    office.dee.send(unpairing(nixa_pair()))
    expect becomes_true(15s, () => ranking_on(tab) == ["1 Bolt 285", "2 Acme 276", "– Cask 0"])
    expect tab.texts(css(".chance .badge")) == ["1 rival", "1 rival"]
  })
}

test "pairs don't chain, and a near miss may be from a nearby town" with test_tabs {
  play(() => {
    office = office_with_pairs()
    office.dee.send(pairing("Marion, AR", "West Memphis, AR", 6))
    dune = add_shipper(office.sam, "Dune")
    for lane in [
      home_from("Marion, AR", :tuesday),
      lane_between("Springfield, MO", "West Memphis, AR"),
      home_from("West Memphis, AR", :wednesday),
    ] {
      expect sign(office.sam, office.memphis_trip, add_load(office.sam, dune, lane)) fails e
        and e.message.starts_with("This load doesn't match the trip.")
    }

    tab = office.sam.open_tab("/shippers/{dune}")
    expect tab.texts(css(".outlook")) == [
      "No empty trip matches",
      "Near miss: that trip goes the other way",
      "Near miss: that trip runs on Tuesday",
    ]
    expect tab.count(css(".load .button")) == 0 and ranking_for(office.sam).last() == "Dune 0"

    office.meg.send(pairing("marion ar", "MEMPHIS TN", 14))
    expect pairs_for(office.sam).has("Marion, AR and Memphis, TN: 14")
    expect becomes_true(15s, () => tab.is_visible("Would fill 271 empty miles"))
    tab.visit("/")
    expect ranking_on(tab) == ["1 Bolt 285", "2 Acme 276", "3 Dune 271", "4 Cask 264"]
  })
}

test "a shipper's loads are placed to remove the most together" with test_tabs {
  play(() => {
    office = office_with_pairs()
    _ = add_trip(office.dee, home_from("Southaven, MS", :tuesday), 298, "14")
    office.dee.send(pairing("Southaven, MS", "Memphis, TN", 15))
    _ = add_load(office.sam, office.acme, memphis())
    tab = office.sam.open_tab("/")
    expect ranking_on(tab) == ["1 Acme 559", "2 Bolt 285", "3 Cask 264"]
    expect tab.texts(css(".stats dd")) == ["583", "568", "0", "$0"]

    tab.visit("/shippers/{office.acme}")
    expect tab.texts(css(".outlook"))
      == ["Would fill 276 empty miles", "Would fill 283 empty miles"]
    tab.visit("/trips/{office.memphis_trip}")
    expect tab.texts(css(".offered")) == [
      "West Memphis, AR → Springfield, MO: 276 miles removed, 9 still empty",
      "Memphis, TN → Springfield, MO: 285 miles removed, 0 still empty",
      "West Memphis, AR → Nixa, MO: 264 miles removed, 21 still empty",
    ]
    expect tab.attribute("Sign Acme", "href") == "/sell/{office.memphis_trip}/{office.acme_load}"

    sign(office.sue, office.memphis_trip, office.bolt_load)
    list = office.sam.open_tab("/")
    expect ranking_on(list) == ["1 Acme 283", "– Cask 0"]
    expect list.texts(css(".loss")) == ["Lost 276 mi to Bolt", "Was #3. Lost 264 mi to Bolt"]
  })
}

test "a trip that the ranking leaves out is offered the load that would remove the most from it" {
  play(() => {
    office = office_with_pairs()
    to_springfield = add_load(office.sue, office.cask, home_from("West Memphis, AR", :tuesday))
    _ = add_trip(office.dee, memphis(), 400, "14")
    _ = add_trip(office.dee, memphis(), 400, "15")
    suitors = office.sue.send(Server.trips.one(office.memphis_trip)).suitors
    expect suitors.first_where(it => it.name == "Cask")?.loads[0].id == to_springfield
  })
}

test "a load that the ranking passes over is signed from the trip's screen or the shipper's"
    with test_tabs {
  play(() => {
    office = open_office()
    (sam, trip_id, west) =
      (office.sam, office.memphis_trip, home_from("West Memphis, AR", :tuesday))
    office.dee.send(Server.nearby.add(west_memphis_pair()))
    _ = add_load(sam, office.acme, west)
    expect ranking_for(sam)[0] == "Acme 465"
    expect office.sue.open_tab("/trips/{trip_id}").count(css(".suitor .button")) == 1  // Bolt's

    tab = sam.open_tab("/shippers/{office.acme}")
    if each(true, false) {
      expect tab.count(css(".load .button")) == 3
      tab.click("Sign {west.text()}")
    } else {
      tab.visit("/trips/{trip_id}")
      expect tab.texts(css(".offered")) == [
        "Memphis, TN → Springfield, MO: 285 miles removed, 0 still empty",
        "West Memphis, AR → Springfield, MO: 276 miles removed, 9 still empty",
      ]
      expect tab.attribute("Sign Acme", "href") == "/sell/{trip_id}/{office.acme_load}"
      tab.click("Sign Acme, {west.route.text()}")
    }

    tab.type("Rate for each load, in dollars", "600")
    tab.click("Sell this trip")
    expect tab.texts(css(".outlook")) == [
      "The trip that it matches is sold to Acme",
      "Fills 276 miles, under contract",
      "Would fill 180 empty miles",
    ]
    expect tab.is_visible(memphis().route.text()) and not tab.is_visible("Sign {memphis().text()}")
    tab.visit("/")
    expect tab.texts(css(".stats dd"))[2] == "276"
    expect ranking_on(tab) == ["1 Cask 215", "2 Acme 180", "– Bolt 0"]
  })
}

test "a seller's other loads come most miles first, with the same towns once, until it's sold"
    with test_tabs {
  play(() => {
    office = office_with_pairs()
    (sam, address) = (office.sam, "/trips/{office.memphis_trip}")
    to_nixa = lane_between("Memphis, TN", "Nixa, MO")
    for lane in [to_nixa, memphis(), to_nixa, memphis(), home_from("Memphis, TN", :friday)] {
      _ = add_load(sam, office.acme, lane)
    }

    expect sam.open_tab(address).texts(css(".to-sign .offered")) == [
      "Memphis, TN → Springfield, MO: 285 miles removed, 0 still empty",
      "West Memphis, AR → Springfield, MO: 276 miles removed, 9 still empty",
      "Memphis, TN → Nixa, MO: 273 miles removed, 12 still empty",
    ]
    expect office.meg.open_tab(address).count(css(".suitor .button")) == 5
    expect office.dee.open_tab(address).count(css(".suitor .button")) == 0
    sign(office.sue, office.memphis_trip, office.bolt_load)
    expect office.meg.open_tab(address).count(css(".suitor .button")) == 0
  })
}

test "a spare load's Sign is for the trip from which it would remove the most" with test_tabs {
  play(() => {
    office = office_with_pairs()
    (dee, sam, west) = (office.dee, office.sam, home_from("West Memphis, AR", :tuesday))
    west_trip = add_trip(dee, west, 280, "14")  // It's neither the first nor the longest.
    _ = add_trip(dee, memphis(), 288, "15")
    for lane in [memphis(), memphis()] { _ = add_load(sam, office.acme, lane) }
    to_nixa = lane_between("West Memphis, AR", "Nixa, MO")
    spare = add_load(sam, office.acme, to_nixa)
    tab = sam.open_tab("/shippers/{office.acme}")
    expect tab.texts(css(".outlook")).last() == "Its other loads would fill every trip that matches"
    expect tab.attribute("Sign {to_nixa.text()}", "href") == "/sell/{west_trip}/{spare}"
    expect office.sue.open_tab("/shippers/{office.acme}").count(css(".load .button")) == 0
  })
}

test "a load that would remove no miles, or goes the wrong way, is no match" {
  play(() => {
    office = office_with_pairs()
    (dee, sam) = (office.dee, office.sam)
    trip_id = add_trip(dee, home_from("Branson, MO", :friday), 45, "7")
    dee.send(pairing("Harrison, AR", "Branson, MO", 33))
    dee.send(pairing("Branson, MO", "Springfield, MO", 20))
    elm = add_shipper(sam, "Elm")
    from_harrison = add_load(sam, elm, lane_between("Harrison, AR", "Nixa, MO", :friday))
    wrong_way = add_load(sam, elm, lane_between("Springfield, MO", "Branson, MO", :friday))
    expect ranking_for(sam).last() == "Elm 0"
    for load_id in [copy from_harrison, copy wrong_way] {
      expect sign(sam, trip_id, load_id) fails e
        and e.message.starts_with("This load doesn't match")
    }

    _ = dee.send(editing_trip(dee, trip_id, miles: 46))
    expect ranking_for(sam).last() == "Elm 1"
    expect sign(sam, trip_id, wrong_way) fails e
      and e.message.starts_with("This load doesn't match")
    sign(sam, trip_id, from_harrison)
  })
}

test "the pairs and the list outlast a restart" {
  play(() => {
    office = office_with_pairs()
    office.dee.send(pairing("Jonesboro, AR", "Memphis, TN", 150))
    (pairs, list) = (pairs_for(office.sam), office.sam.send(Server.prospects.list()))
    kill()
    start([])
    expect pairs.size == 3 and pairs_for(office.sam) == pairs
    expect office.sam.send(Server.prospects.list()) == list
  })
}
