import test_tabs { css }
import server/scenarios
import ./helpers/examples { memphis }
import ./helpers/office { open_office }
import ./helpers/requests { add_load, add_trip, sign }
import ./main { play }
import ./trips

with scenarios

test "a trip lists its suitors, best first, and offers a salesperson their own" with test_tabs {
  play(() => {
    office = open_office()
    tab = office.sue.open_tab("/trips/{office.memphis_trip}")
    expect tab.texts(css(".suitor small"))
      == ["Sam · would remove 465 miles in all", "Sue · would remove 285 miles in all"]
    expect not tab.is_visible("Sign Acme") and not tab.is_visible("Edit trip")
    tab.click("Sign Bolt")
    expect tab.address() == "/sell/{office.memphis_trip}/{office.bolt_load}"
  })
}

test "a sold trip says what its suitors would remove if it were released" with test_tabs {
  play(() => {
    office = open_office()
    sign(office.sue, office.memphis_trip, office.bolt_load)
    tab = office.sam.open_tab("/trips/{office.memphis_trip}")
    expect tab.texts(css(".suitor small")) == ["Sam · would remove 465 miles in all"]
    expect not tab.is_visible("Sign Acme")
  })
}

test "a sold trip counts the load that a release would give back to its buyer" {
  play(() => {
    office = open_office()
    _ = add_trip(office.dee, memphis(), 290, "40")
    _ = add_load(office.sam, office.acme, memphis())
    sign(office.sam, office.memphis_trip, office.acme_load)
    listed = office.dee.send(Server.trips.one(office.memphis_trip)).suitors
    expect listed.map(it => "{it.name} {it.miles}") == ["Acme {290 + 285 + 180}", "Bolt 290"]
  })
}
