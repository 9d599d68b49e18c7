import calls { Edit, Seen }
import test_tabs { css }
import server/scenarios
import ./deals
import ./helpers/examples { march, tulsa }
import ./helpers/office { open_office }
import ./helpers/readings { deal_on }
import ./helpers/requests { add_load, ask_for_release, release_trip, sign }
import ./main { play }
import ./sales { Terms }
import ./shippers { Details }

with scenarios, test_tabs

test "a trip's history tells each step, and outlasts the shipper" {
  play(() => {
    office = open_office()
    (sam, dee, trip_id) = (office.sam, office.dee, office.memphis_trip)
    sign(sam, trip_id, office.acme_load, :trial(march(9)))
    upgrade = Edit.of(deal_on(sam, trip_id).terms, Terms { agreement: :contract, rate: 1_050 })
    _ = sam.send(Server.deals.change_terms(trip_id, office.acme_load, upgrade))
    ask_for_release(sam, trip_id, "Slow to pay.")
    dee.send(Server.deals.keep(Seen.of(deal_on(dee, trip_id))))
    release_trip(dee, trip_id)
    sam.send(Server.shippers.remove(office.acme, Seen.of(Details { name: "Acme" })))

    expect dee.open_tab("/trips/{trip_id}").texts(css(".event p")) == [
      "Dee released the trip from Acme.",
      "Dee kept the trip sold to Acme.",
      "Sam asked for a release from Acme: Slow to pay.",
      "Sam changed the deal with Acme to a contract at $1,050 a load.",
      "Sam signed Acme to a trial until Mar 9, 2027 at $600 a load.",
    ]
    expect dee.open_tab("/trips/{office.tulsa_trip}").count(css(".event")) == 0
  })
}

test "the whole history is in order across trips, a page at a time" {
  play(() => {
    office = open_office()
    from_tulsa = add_load(office.sue, office.cask, tulsa())
    sign(office.sue, office.tulsa_trip, from_tulsa)
    for _ in 0..10 {
      sign(office.sam, office.memphis_trip, office.acme_load)
      release_trip(office.dee, office.memphis_trip)
    }

    tab = office.sue.open_tab("/deals")
    expect tab.count(css(".event")) == 20
    expect tab.texts(css(".event p"))[0] == "Dee released the trip from Acme."
    tab.click("Older")
    expect tab.texts(css(".event small")) == ["Tulsa, OK → Springfield, MO, Thursday, Reefer"]
  })
}
