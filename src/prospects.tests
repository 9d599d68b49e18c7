import test_tabs { BrowserTab, css }
import server/scenarios { becomes_true, wait }
import ./helpers/examples { home_from, march, memphis, tulsa }
import ./helpers/office { open_office, salesperson }
import ./helpers/readings { ranking_on }
import ./helpers/requests { add_load, add_shipper, add_trip, sign }
import ./main { play }

with scenarios

test "the list shows each shipper's place, miles, trips and rivals" with test_tabs {
  play(() => {
    office = open_office()
    _ = add_load(office.sam, add_shipper(office.sam, "Dray"), home_from("Denver, CO", :friday))
    _ = add_load(office.sue, office.bolt, memphis())  // Its second load isn't another rival.
    tab = office.dee.open_tab("/")

    expect ranking_on(tab) == ["1 Acme 465", "2 Bolt 285", "3 Cask 215", "– Dray 0"]
    expect tab.texts(css(".chance")) == [
      "Tue Memphis, TN → Springfield, MO 1 rival",
      "Thu Tulsa, OK → Springfield, MO",
      "Tue Memphis, TN → Springfield, MO 1 rival",
      "Mon St. Louis, MO → Springfield, MO",
    ]
    expect tab.attribute(css("tbody tr:nth-child(2) .bar span"), "style") == "width: 61%;"

    // Memphis counts once towards what could be filled, though two shippers want it.
    expect tab.texts(css(".stats dd")) == ["1,440", "680", "0", "$0"]
  })
}

test "the list follows a dispatcher's new trip without a reload" with test_tabs {
  play(() => {
    office = open_office()
    omaha = home_from("Omaha, NE", :friday)
    _ = add_load(office.sue, office.cask, omaha)
    tab = office.sam.open_tab("/")
    _ = add_trip(office.dee, omaha, 370, "3")
    expect becomes_true(15s, () => ranking_on(tab) == ["1 Cask 585", "2 Acme 465", "3 Bolt 285"])
  })
}

test "an empty list says how to begin" with test_tabs {
  play(() => {
    tab = salesperson("Sam").open_tab("/")
    expect tab.has_text(css("main"), "No prospects yet.")
    expect tab.texts(css(".stats dd")) == ["0", "0", "0", "$0"]
  })
}

test "the totals count a trial and a contract as filled" with test_tabs {
  play(() => {
    office = open_office()
    sign(office.sue, office.memphis_trip, office.bolt_load, rate: 700)
    from_tulsa = add_load(office.sue, office.cask, tulsa())
    sign(office.sue, office.tulsa_trip, from_tulsa, :trial(march(9)), 450)
    tab = office.dee.open_tab("/")
    expect tab.texts(css(".stats dd")) == ["975", "215", "465", "$1,150"]
    widths =
      ["filled", "reachable"].map(part => tab.attribute(css(".road .{part}"), "style") else "")
    expect widths == ["width: 32%;", "width: 14%;"]
  })
}

test "for a week after a signing, each rival's row says what it lost" with test_tabs {
  play(() => {
    office = open_office()
    sign(office.sam, office.memphis_trip, office.acme_load)
    wait(167h)
    tab = office.sue.open_tab("/")
    expect ranking_on(tab) == ["1 Cask 215", "2 Acme 180", "– Bolt 0"]
    expect tab.texts(css(".loss")) == ["Was #2. Lost 285 mi to Acme"]
    tab.close()
    wait(2h)
    expect office.sue.open_tab("/").count(css(".loss")) == 0
  })
}

test "a rival only loses what a second truck in the lane doesn't make up" with test_tabs {
  play(() => {
    office = open_office()
    (miles, expected) = each((275, "Lost 10 mi to Acme"), (285, ""))
    _ = add_trip(office.dee, memphis(), miles, "40")
    sign(office.sam, office.memphis_trip, office.acme_load)
    expect office.sue.open_tab("/").texts(css(".loss")).join("") == expected
  })
}

test "a buyer that cost a rival nothing isn't named in its loss" with test_tabs {
  play(() => {
    office = open_office()
    _ = add_trip(office.dee, tulsa(), 180, "40")
    sign(office.sue, office.tulsa_trip, add_load(office.sue, office.cask, tulsa()))
    sign(office.sue, office.memphis_trip, office.bolt_load)
    expect office.sam.open_tab("/").texts(css(".loss")) == ["Was #1. Lost 285 mi to Bolt"]
  })
}

test "a shipper whose loads all have trips leaves the list" with test_tabs {
  play(() => {
    office = open_office()
    sign(office.sue, office.memphis_trip, office.bolt_load)
    expect ranking_on(office.sue.open_tab("/")) == ["1 Cask 215", "2 Acme 180"]
  })
}

test "a shipper isn't said to have lost a trip to itself" with test_tabs {
  play(() => {
    office = open_office()
    _ = add_load(office.sam, office.acme, memphis())
    sign(office.sam, office.memphis_trip, office.acme_load)
    expect office.sam.open_tab("/").texts(css(".loss")) == ["Was #2. Lost 285 mi to Acme"]
  })
}
