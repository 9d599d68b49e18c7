// What the search boxes of the tables find.
import test_tabs { BrowserTab, css }
import server/scenarios
import ../share/lanes { Trailer, Weekday }
import ../share/statuses { Stage }
import ./helpers/examples { home_from }
import ./helpers/office { dispatcher, open_office, salesperson }
import ./helpers/readings { found_by }
import ./helpers/requests { add_load, add_shipper, add_trip, sign }
import ./main { play }
import ./state { Miles }

with scenarios

test "prospects are found by their trips and miles, and not by a trip's address" with test_tabs {
  play(() => {
    office = open_office()
    (tab, id) = (office.dee.open_tab("/"), office.memphis_trip)
    expect found_by(tab, id[id.size - 8..]).is_empty() and tab.has_text(css("main"), "No results")
    for word in ["Memphis", "Tuesday"] { expect found_by(tab, word) == ["Acme", "Bolt"] }
    for word in ["Reefer", "465"] { expect found_by(tab, word) == ["Acme"] }
  })
}

test "deals are found by their trailer" with test_tabs {
  play(() => {
    office = open_office()
    sign(office.sam, office.tulsa_trip, office.acme_tulsa_load)
    sign(office.sue, office.memphis_trip, office.bolt_load)
    tab = office.dee.open_tab("/deals")
    expect found_by(tab, "Reefer") == ["Acme"]
    expect found_by(tab, "Dry van") == ["Bolt"]
  })
}

// Single digits and letters would find an id, a place or a count that had slipped into the search.
fn words_to_try() -> List<Text> {
  "0123456789abcdefghijklmnopqrstuvwxyz".chars.map(letter => "{letter}")
    + Weekday.all.map(it => Text(it.label))
    + Trailer.all.map(it => Text(it.label))
    + Stage.all.map(it => Text(it.label))
}

// Each row is a shipper's name, and all else that it should be found by.
fn check_search(tab: BrowserTab, rows: [(Text, Text)]) {
  for words in words_to_try() {
    matching = rows.filter(((name, rest)) => {
      words.lower_ascii().words().list().all(it => "{name} {rest}".lower_ascii().contains(it))
    })

    expect (words, found_by(tab, words).sorted()) == (words, matching.map(row => row.0))
  }
}

test "a prospect or a deal is found by each of its details, and by nothing else" with test_tabs {
  set_time_limit(5m)
  (weekday, trailer, miles) = each<(Weekday, Trailer, Miles)>(
    (:monday, :dry_van, 1),
    (:tuesday, :reefer, 23),
    (:wednesday, :flatbed, 456),
    (:thursday, :step_deck, 789),
    (:friday, :tanker, 1_000),
    (:saturday, :hopper, 2_345),
    (:sunday, :dry_van, 5_000),
  )
  play(() => {
    (dee, sam, sue) = (dispatcher(), salesperson("Sam"), salesperson("Sue"))
    (lane, other) =
      (home_from("Waco, TX", weekday, trailer), home_from("Troy, OH", :monday, :hopper))
    (trip_id, _) = (add_trip(dee, lane, miles, "7"), add_trip(dee, other, 88, "9"))
    (acme, bolt) = (add_shipper(sam, "Acme"), add_shipper(sue, "Bolt"))
    load_id = add_load(sam, acme, lane)
    for its_lane in [copy lane, other] { _ = add_load(sue, bolt, its_lane) }
    _ = add_shipper(sue, "Cask")

    trip = "Waco, TX Springfield, MO {weekday.label} {trailer.label}"
    tab = dee.open_tab("/")
    check_search(tab, [
      ("Acme", "{miles} Not called Sam {trip}"),
      ("Bolt", "{miles + 88} Not called Sue {trip} Troy, OH Monday Hopper"),
      ("Cask", "0 Not called Sue"),
    ])

    sign(sam, trip_id, load_id)
    tab.visit("/deals")
    check_search(tab, [("Acme", "Contract {trip} {miles} 600 Sam")])
  })
}
