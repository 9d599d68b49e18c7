import calls { Edit, ExportCall }
import tasks
import test_tabs { BrowserTab, css }
import server/scenarios { TestClient, becomes_true, kill, start, wait }
import ./account { signed_in }
import ./deals
import ./helpers/examples { march, memphis, tulsa }
import ./helpers/office { open_office, salesperson }
import ./helpers/readings { ranking_for, ranking_on }
import ./helpers/requests {
  add_load, add_shipper, add_trip, editing_trip, logging_call, removing_trip, selling, sign,
}
import ./loads { ListedLoad }
import ./main { play }
import ./shippers { Details }
import ./state { Agreement, Rate, ShipperName }
import ./trips { Plan }

with scenarios

test "when one shipper signs, its rival drops, and can't be sold the trip" {
  play(() => {
    office = open_office()
    too_late = selling(office.sue, office.memphis_trip, office.bolt_load)
    sign(office.sam, office.memphis_trip, office.acme_load, each(:contract, :trial(march(15))))
    expect ranking_for(office.sue) == ["Cask 215", "Acme 180", "Bolt 0"]
    expect office.sue.send(too_late) fails e
      and e.message == "Sam has already sold this trip to Acme."
  })
}

test "a rival's new place allows for a buyer that had said no coming back on the list" {
  play(() => {
    office = open_office()
    _ = add_trip(office.dee, memphis(), 100, "40")
    office.sam.send(logging_call(office.acme, :declined))
    page = office.sam.send(Server.sales.offer(office.memphis_trip, office.acme_load))
    expect page.setbacks.map(it => (it.name, it.was.place else 0, it.would_be.place else 0))
      == [("Bolt", 1, 3)]

    sign(office.sam, office.memphis_trip, office.acme_load)
    expect ranking_for(office.sue) == ["Cask 215", "Acme 180", "Bolt 100"]
  })
}

test "four salespeople sell one trip at the same moment, and exactly one succeeds" {
  play(() => {
    office = open_office()
    sellers = [copy office.sam, copy office.sue, salesperson("Al"), salesperson("Bea")]
    attempts = List.filled_by(sellers.size, i => {
      shipper_id = add_shipper(sellers[i], ShipperName.of("Rival {i}") else panic("it's short"))
      selling(sellers[i], office.memphis_trip, add_load(sellers[i], shipper_id, memphis()))
    })

    simulate(only: [], () => {
      replies = tasks.map_index(sellers.size, i => sellers[i].post_call(attempts[i]))
      expect replies.count(reply => reply.status() == 200) == 1
      expect replies.count(reply => reply.contains("has already sold this trip")) == 3
    })
  })
}

test "of a sale and a removal of its trip or its load at the same moment, exactly one succeeds" {
  play(() => {
    office = open_office()
    (trip_id, load_id) = (office.memphis_trip, office.acme_load)
    sale = selling(office.sam, trip_id, load_id)
    removal = each(
      removing_trip(office.dee, trip_id),
      Server.loads.remove(Seen.of(ListedLoad { id: load_id, lane: memphis() })),
    )

    (people, attempts) = ([copy office.sam, signed_in("admin")], [sale, removal])
    simulate(only: [], () => {
      statuses = tasks.map_index(2, i => people[i].post_call(attempts[i]).status())
      expect statuses == [200, 400] or statuses == [404, 200]
      expect office.dee.send(Server.deals.list()).size == if statuses[0] == 200 { 1 } else { 0 }
    })
  })
}

test "a sale is saved once, even if the server crashes or its disk fails" {
  play(() => {
    office = open_office()
    sale = selling(office.sam, office.memphis_trip, office.acme_load)
    same_call = office.sam.with_header("idempotency-key", "the-sale")
    _ = simulate(() => same_call.post_call(sale))
    same_call.send(sale)
    kill()
    start([])
    expect sign(office.sue, office.memphis_trip, office.bolt_load) fails e
      and e.message == "Sam has already sold this trip to Acme."
  })
}

test "a load is only sold onto a trip that matches, and only onto one" {
  play(() => {
    office = open_office()
    expect sign(office.sam, office.tulsa_trip, office.acme_load) fails e
      and e.message.starts_with("This load doesn't match the trip.")

    second_truck = add_trip(office.dee, memphis(), 290, "40")
    sign(office.sam, office.memphis_trip, office.acme_load)
    expect ranking_for(office.sue) == ["Bolt 290", "Cask 215", "Acme 180"]
    expect sign(office.sam, second_truck, office.acme_load) fails e
      and e.message == "This load already has a trip."
  })
}

test "nobody else can sell for a salesperson's shipper" {
  play(() => {
    office = open_office()
    sams_sale = selling(office.sam, office.memphis_trip, office.acme_load)
    expect office.sue.send(sams_sale) fails e
      and e.message == "Sam looks after Acme. A manager can hand it to you."
    expect office.dee.send(sams_sale) fails e and e.kind is :forbidden
  })
}

test "a trip that has changed since it was priced isn't sold" {
  play(() => {
    office = open_office()
    priced = selling(office.sam, office.memphis_trip, office.acme_load)
    _ = office.dee.send(editing_trip(office.dee, office.memphis_trip, miles: 400))
    expect office.sam.send(priced) fails e and e.code == "changed_elsewhere"
  })
}

test "a trial can end today, but not on a day that has passed" {
  play(() => {
    office = open_office()
    wait(24h)
    expect sign(office.sam, office.memphis_trip, office.acme_load, :trial(march(1))) fails e
      and e.message == "The trial's last day has already passed. Choose today or later."
    sign(office.sam, office.memphis_trip, office.acme_load, :trial(march(2)))
  })
}

test "a sale can't be undone by moving or removing its trip, its load or its shipper" {
  play(() => {
    office = open_office()
    (dee, sam, trip_id) = (office.dee, office.sam, office.memphis_trip)
    sign(sam, trip_id, office.acme_load)
    load = ListedLoad { id: office.acme_load, lane: memphis() }
    refusals = [
      dee.post_call(editing_trip(dee, trip_id, lane: tulsa())),
      dee.post_call(removing_trip(dee, trip_id)),
      sam.post_call(Server.loads.change(load.id, Edit.of(memphis(), tulsa()))),
      sam.post_call(Server.loads.remove(Seen.of(load))),
      sam.post_call(Server.shippers.remove(office.acme, Seen.of(Details { name: "Acme" }))),
    ]
    expect refusals.all(reply => reply.status() == 400 and reply.contains("release"))

    // A dispatcher can still have another truck take the trip over.
    expect dee.send(editing_trip(dee, trip_id, truck: "40"))
      == Plan { lane: memphis(), miles: 285, truck: "40" }
  })
}

// ## Through the page

fn begin_signing(seller: TestClient, shipper_id: Str) -> BrowserTab {
  tab = seller.open_tab("/shippers/{shipper_id}")
  tab.click("Sign {memphis().text()}")
  tab.type("Rate for each load, in dollars", "640")
  tab
}

test "a salesperson sees who would drop, signs a trial, and the rival's list changes"
    with test_tabs {
  play(() => {
    office = open_office()
    _ = add_load(office.sue, office.bolt, tulsa())
    rivals_tab = office.sue.open_tab("/")
    expect ranking_on(rivals_tab) == ["1 Bolt 465", "1 Acme 465", "3 Cask 215"]

    tab = begin_signing(office.sam, office.acme)
    expect tab.texts(css(".setback small")) == ["From 465 miles in place 1 to 180 miles in place 2"]
    expect tab.texts(css(".setback a")) == ["Bolt"]
    expect tab.is_visible("That's $2.25 a mile.")
    tab.click("Trial")
    tab.type("Last day of the trial", "2027-03-30")
    tab.click("Sell this trip")
    expect tab.is_visible("Fills 285 miles, on trial")
    expect becomes_true(
      15s,
      () => ranking_on(rivals_tab) == ["1 Cask 215", "2 Bolt 180", "2 Acme 180"],
    )
  })
}

test "of two salespeople who both see a trip as open, the second is told who sold it"
    with test_tabs {
  play(() => {
    office = open_office()
    (sam, sue) = (begin_signing(office.sam, office.acme), begin_signing(office.sue, office.bolt))

    // Sue presses first, on a slow connection, and Sam's request overtakes hers.
    sue.set_network(:late_request(2s))
    sue.click("Sell this trip")
    sam.click("Sell this trip")
    expect sam.is_visible("Fills 285 miles, under contract")
    wait(15s)
    expect sue.has_text(css("main"), "Sam has already sold this trip to Acme.")
    expect not sue.is_visible("Sell this trip")
  })
}

test "a salesperson whose reply is lost still learns that the sale is theirs" with test_tabs {
  play(() => {
    office = open_office()
    tab = begin_signing(office.sam, office.acme)
    tab.set_network(each(:lost_request(1), :lost_reply(1)))
    tab.click("Sell this trip")
    expect becomes_true(45s, () => tab.is_visible("Fills 285 miles, under contract"))
  })
}
