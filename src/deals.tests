import test_tabs { css }
import server/scenarios { TestClient, wait }
import ./account { signed_in }
import ./helpers/examples { march, tulsa }
import ./helpers/office { dispatcher, open_office }
import ./helpers/readings { deal_on, ranking_for }
import ./helpers/requests { add_load, ask_for_release, release_trip, releasing, sign }
import ./main { play }
import ./state { Agreement }
import ./trips

with scenarios

test "a dispatcher releases a trip, and its rivals climb back" with test_tabs {
  play(() => {
    office = open_office()
    sign(office.sam, office.memphis_trip, office.acme_load, rate: 1_140)
    tab = office.dee.open_tab("/trips/{office.memphis_trip}")
    expect tab.texts(css(".deal p"))
      == ["$1,140 a load, which is $4.00 a mile.", "Sam sold it on Mar 1, 2027."]
    expect not tab.is_visible("Remove trip")

    tab.click("Release trip")
    tab.click("Release")
    expect tab.is_visible("The trip is open again.") and not tab.is_visible("Release trip")
    expect ranking_for(office.sue) == ["Acme 465", "Bolt 285", "Cask 215"]
    sign(office.sue, office.memphis_trip, office.bolt_load)
  })
}

test "not even its seller or a manager is offered or allowed a release" with test_tabs {
  play(() => {
    office = open_office()
    sign(office.sam, office.memphis_trip, office.acme_load)
    for person in [copy office.sam, copy office.sue, signed_in("admin")] {
      tab = person.open_tab("/trips/{office.memphis_trip}")
      expect tab.is_visible("Sold to Acme") and not tab.is_visible("Release trip")
      expect person.send(releasing(person, office.memphis_trip)) fails e
        and e.message == "Only a dispatcher can release a trip that has been sold."
    }
  })
}

test "a dispatcher whose screen is behind can't release a later sale of the same trip" {
  play(() => {
    (office, dan) = (open_office(), dispatcher("Dan"))
    sign(office.sam, office.memphis_trip, office.acme_load)
    stale = releasing(dan, office.memphis_trip)
    office.dee.send(stale)
    expect dan.send(stale) fails e and e.message.contains("may just have been released")

    (seller, load_id) = each((office.sue, office.bolt_load), (office.sam, office.acme_load))
    sign(seller, office.memphis_trip, load_id)
    expect dan.send(stale) fails e and e.code == "changed_elsewhere"
  })
}

test "a trial is over the day after its last, and the trip stays sold" {
  play(() => {
    office = open_office()
    sign(office.sam, office.memphis_trip, office.acme_load, :trial(march(2)))
    wait(24h)
    expect office.dee.send(Server.trips.one(office.memphis_trip)).sold?.status == :trial
    wait(24h)
    expect office.dee.send(Server.trips.one(office.memphis_trip)).sold?.status == :trial_over
    expect sign(office.sue, office.memphis_trip, office.bolt_load) fails _
  })
}

test "a salesperson turns a trial into a contract at a new rate" with test_tabs {
  play(() => {
    office = open_office()
    sign(office.sam, office.memphis_trip, office.acme_load, :trial(march(12)))
    tab = office.sam.open_tab("/trips/{office.memphis_trip}")
    expect tab.is_visible("Last day of the trial: Mar 12, 2027.")
    tab.click("Change terms")
    tab.click("Contract")
    tab.type("Rate for each load, in dollars", "570")
    tab.click("Save terms")
    expect tab.texts(css(".deal .badge")) == ["Contract"]
    expect tab.is_visible("$570 a load, which is $2.00 a mile.")
  })
}

fn set_terms(seller: TestClient, deal: Deal, agreement: Agreement) {
  change = Edit.of(deal.terms, Terms { agreement, rate: 700 })
  _ = seller.send(Server.deals.change_terms(deal.trip_id, deal.load_id, change))
}

test "a trial that's over can have its rate corrected, but can't be moved to another past day" {
  play(() => {
    office = open_office()
    sign(office.sam, office.memphis_trip, office.acme_load, :trial(march(1)))
    wait(48h)
    deal = deal_on(office.sam, office.memphis_trip)
    expect set_terms(office.sam, deal, :trial(march(2))) fails e
      and e.message.contains("already passed")
    set_terms(office.sam, deal, :trial(march(1)))
  })
}

test "terms that were meant for one deal don't land on the next" {
  play(() => {
    office = open_office()
    sign(office.sam, office.memphis_trip, office.acme_load)
    acmes = deal_on(office.sam, office.memphis_trip)
    release_trip(office.dee, office.memphis_trip)
    sign(office.sue, office.memphis_trip, office.bolt_load)
    expect set_terms(signed_in("admin"), acmes, :contract) fails e
      and e.message.contains("sold again")
  })
}

test "asking for a release leaves the trip sold, and a dispatcher can say no" with test_tabs {
  play(() => {
    office = open_office()
    sign(office.sam, office.memphis_trip, office.acme_load)
    sam = office.sam.open_tab("/trips/{office.memphis_trip}")
    sam.click("Ask for a release")
    sam.type("Why should it be released?", "Their mill is closing.")
    sam.click("Ask dispatch")
    expect sam.is_visible("Take back the request")
    expect sign(office.sue, office.memphis_trip, office.bolt_load) fails _

    dee = office.dee.open_tab("/trips/{office.memphis_trip}")
    expect dee.is_visible("A release has been asked for: Their mill is closing.")
    dee.click("Keep it sold")
    expect dee.texts(css(".deal .badge")) == ["Contract"]
  })
}

test "a request that was taken back isn't granted from a screen that's behind" {
  play(() => {
    office = open_office()
    sign(office.sam, office.memphis_trip, office.acme_load)
    ask_for_release(office.sam, office.memphis_trip, "Oops")
    asked = Seen.of(deal_on(office.dee, office.memphis_trip))
    expect office.sue.send(Server.deals.keep(asked)) fails e and e.kind is :forbidden
    office.sam.send(Server.deals.keep(asked))
    expect office.dee.send(Server.deals.release(asked)) fails e and e.code == "changed_elsewhere"
  })
}

test "a manager takes back a salesperson's request for a release" with test_tabs {
  play(() => {
    office = open_office()
    (sam, trip_id) = (office.sam, office.memphis_trip)
    sign(sam, trip_id, office.acme_load)
    ask_for_release(sam, trip_id, "Slow to pay.")
    tab = signed_in("admin").open_tab("/trips/{trip_id}")
    tab.click("Take back the request")
    expect deal_on(sam, trip_id).release_request is none
    expect tab.texts(css(".event p"))[0] == "Manager kept the trip sold to Acme."
  })
}

test "nobody else is offered or allowed a change to a salesperson's deal" with test_tabs {
  play(() => {
    office = open_office()
    sign(office.sam, office.memphis_trip, office.acme_load)
    for other in [copy office.sue, copy office.dee] {
      expect not other.open_tab("/trips/{office.memphis_trip}").is_visible("Change terms")
      deal = deal_on(other, office.memphis_trip)
      expect set_terms(other, deal, :contract) fails e and e.kind is :forbidden
      expect other.send(Server.deals.ask_release(Seen.of(deal), "Mine")) fails e
        and e.kind is :forbidden
    }
  })
}

test "the deals that need a decision come first, and are counted for whoever decides"
    with test_tabs {
  play(() => {
    office = open_office()
    from_tulsa = add_load(office.sue, office.cask, tulsa())
    sign(office.sue, office.tulsa_trip, from_tulsa, :trial(march(1)), 450)
    sign(office.sam, office.memphis_trip, office.acme_load, rate: 570)
    ask_for_release(office.sam, office.memphis_trip, "Their mill is closing.")
    wait(24h)

    tab = office.dee.open_tab("/deals")
    expect tab.texts(css("tbody a")) == ["Acme", "Cask"]
    expect tab.texts(css("tbody .badge")) == ["Release asked", "Trial over"]
    expect tab.texts(css("tbody .rate")) == ["$570 $2.00 a mile", "$450 $2.50 a mile"]
    expect tab.texts(css(".waiting")) == ["1"]
    expect office.sue.open_tab("/").texts(css(".waiting")) == ["1"]
    expect office.sam.open_tab("/").count(css(".waiting")) == 0
  })
}
