import calls { ExportCall }
import test_tabs { css }
import server/scenarios { TestClient }
import ./helpers/examples { home_from, memphis, tulsa }
import ./helpers/office { dispatcher, open_office, salesperson }
import ./helpers/requests { add_load, add_shipper, sign }
import ./main { play }
import ./places
import ./shippers { Details }

with scenarios

test "a salesperson records a load on two days, moves one and removes the other" with test_tabs {
  play(() => {
    sam = salesperson("Sam")
    _ = add_load(sam, add_shipper(sam, "Another shipper"), tulsa())
    tab = sam.open_tab("/shippers/{add_shipper(sam, "Acme")}")
    tab.click("Add a load")
    tab.type("Picked up in", "Joplin, MO")
    tab.type("Delivered to", "Rolla, MO")
    tab.click("Mon")
    tab.click("Wed")
    tab.type("Trailer", "flatbed")
    tab.click("Save load")
    expect tab.texts(css(".load small")) == ["Monday · Flatbed", "Wednesday · Flatbed"]

    tab.click("Edit Joplin, MO → Rolla, MO, Monday, Flatbed")
    tab.type("Day", "friday")
    tab.click("Save load")
    expect tab.texts(css(".load small")) == ["Wednesday · Flatbed", "Friday · Flatbed"]

    tab.click("Remove Joplin, MO → Rolla, MO, Wednesday, Flatbed")
    tab.click("Remove")
    expect tab.texts(css(".load small")) == ["Friday · Flatbed"]
  })
}

test "nobody else is offered or allowed a change to a salesperson's loads" with test_tabs {
  play(() => {
    sue = salesperson("Sue")
    acme = add_shipper(sue, "Acme")
    id = add_load(sue, acme, memphis())
    other = if each(true, false) { salesperson("Sam") } else { dispatcher() }
    tab = other.open_tab("/shippers/{acme}")
    expect tab.count(css(".load")) == 1 and tab.count(css("main button")) == 0

    expect add_load(other, acme, tulsa()) fails e and e.kind is :forbidden
    moving = Server.loads.change(id, Edit.of(memphis(), tulsa()))
    expect other.send(moving) fails e and e.kind is :forbidden
    removing = Server.loads.remove(Seen.of(ListedLoad { id, lane: memphis() }))
    expect other.send(removing) fails e and e.kind is :forbidden
  })
}

test "a shipper's loads go when it does, and no others" {
  play(() => {
    sam = salesperson("Sam")
    (acme, bolt) = (add_shipper(sam, "Acme"), add_shipper(sam, "Bolt"))
    _ = add_load(sam, acme, memphis())
    _ = add_load(sam, bolt, tulsa())
    sam.send(Server.shippers.remove(acme, Seen.of(Details { name: "Acme" })))
    expect sam.send(Server.places.in_use()) == ["Springfield, MO", "Tulsa, OK"]
  })
}

test "each load says what it could fill, or why it can't" with test_tabs {
  play(() => {
    office = open_office()
    sign(office.sam, office.memphis_trip, office.acme_load)
    denver = home_from("Denver, CO", :tuesday)
    for lane in [
      tulsa(),
      tulsa(),
      Lane { ..denver, weekday: :friday },
      Lane { ..denver, trailer: :tanker },
      Lane { ..denver, route: Route { from: denver.route.to, to: denver.route.from } },
      home_from("Fargo, ND", :sunday),
    ] {
      _ = add_load(office.sue, office.bolt, lane)
    }

    expect office.sue.open_tab("/shippers/{office.bolt}").texts(css(".outlook")) == [
      "The trip that it matches is sold to Acme",
      "Near miss: that trip's trailer is Dry van",
      "Near miss: that trip goes the other way",
      "Would fill 180 empty miles",
      "Its other loads would fill every trip that matches",
      "Near miss: that trip runs on Tuesday",
      "No empty trip matches",
    ]

    // A sold load can't be changed, so it has no buttons.
    tab = office.sam.open_tab("/shippers/{office.acme}")
    expect tab.texts(css(".outlook"))
      == ["Fills 285 miles, under contract", "Would fill 180 empty miles"]
    expect not tab.is_visible("Edit {memphis().text()}") and tab.is_visible("Edit {tulsa().text()}")
  })
}

test "a load that has changed isn't overwritten or removed from a screen that's behind" {
  play(() => {
    office = open_office()
    (sam, id) = (office.sam, office.acme_load)
    _ = sam.send(Server.loads.change(id, Edit.of(memphis(), tulsa())))
    late_edit = Edit.of(memphis(), Lane { ..memphis(), weekday: :friday })
    expect sam.send(Server.loads.change(id, late_edit)) fails e and e.code == "changed_elsewhere"
    removing = Server.loads.remove(Seen.of(ListedLoad { id, lane: memphis() }))
    expect sam.send(removing) fails e and e.code == "changed_elsewhere"
  })
}
