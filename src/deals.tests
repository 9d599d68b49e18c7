import test_tabs { css }
import server/scenarios { TestClient, wait }
import ./account { signed_in }
import ./main { play }
import ./office { dispatcher, open_office }
import ./sales { march, ranking_for, sign }
import ./trips

with scenarios

pub fn deal_on(viewer: TestClient, trip_id: Str) -> Deal {
  viewer.send(Server.trips.one(trip_id)).sold?.deal else panic("the trip isn't sold")
}

test "a dispatcher releases a trip, and its rivals climb back" with test_tabs {
  play(() => {
    office = open_office()
    sign(office.sam, office.memphis_trip, office.acme_load, rate: 1_140)
    tab = office.dee.open_tab("/trips/{office.memphis_trip}")
    expect tab.texts(css(".deal p"))
      == ["$1,140 a load, which is $4.00 a mile.", "Sam sold it on Mar 1, 2027."]
    expect not tab.is_visible("Remove trip")

    tab.click("Release trip")
    tab.click("Release")
    expect tab.is_visible("The trip is open again.") and not tab.is_visible("Release trip")
    expect ranking_for(office.sue) == ["Acme 465", "Bolt 285", "Cask 215"]
    sign(office.sue, office.memphis_trip, office.bolt_load)
  })
}

test "not even its seller or a manager is offered or allowed a release" with test_tabs {
  play(() => {
    office = open_office()
    sign(office.sam, office.memphis_trip, office.acme_load)
    for person in [copy office.sam, copy office.sue, signed_in("admin")] {
      tab = person.open_tab("/trips/{office.memphis_trip}")
      expect tab.is_visible("Sold to Acme") and not tab.is_visible("Release trip")
      releasing = Server.deals.release(Seen.of(deal_on(person, office.memphis_trip)))
      expect person.send(releasing) fails e
        and e.message == "Only a dispatcher can release a trip that has been sold."
    }
  })
}

test "a dispatcher whose screen is behind can't release a later sale of the same trip" {
  play(() => {
    (office, dan) = (open_office(), dispatcher("Dan"))
    sign(office.sam, office.memphis_trip, office.acme_load)
    releasing = Server.deals.release(Seen.of(deal_on(dan, office.memphis_trip)))
    office.dee.send(releasing)
    expect dan.send(releasing) fails e and e.message.contains("may just have been released")

    (seller, load_id) = each((office.sue, office.bolt_load), (office.sam, office.acme_load))
    sign(seller, office.memphis_trip, load_id)
    expect dan.send(releasing) fails e and e.code == "changed_elsewhere"
  })
}

test "a trial is over the day after its last, and the trip stays sold" {
  play(() => {
    office = open_office()
    sign(office.sam, office.memphis_trip, office.acme_load, :trial(march(2)))
    wait(24h)
    expect office.dee.send(Server.trips.one(office.memphis_trip)).sold?.status == :trial
    wait(24h)
    expect office.dee.send(Server.trips.one(office.memphis_trip)).sold?.status == :trial_over
    expect sign(office.sue, office.memphis_trip, office.bolt_load) fails _
  })
}
