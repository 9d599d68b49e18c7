// What the search boxes of the tables find.
import test_tabs { BrowserTab, css }
import server/scenarios { wait }
import ./main { play }
import ./office { open_office }
import ./sales { sign }

with scenarios

// Gives the shippers whose rows are left.
fn found_by(tab: BrowserTab, words: Str) -> List<Text> {
  tab.type(css("input[type=search]"), words)
  wait(1s)
  tab.texts(css("tbody .row-link"))
}

test "prospects are found by their trips and miles, and not by a trip's address" with test_tabs {
  play(() => {
    office = open_office()
    (tab, id) = (office.dee.open_tab("/"), office.memphis_trip)
    expect found_by(tab, id[id.size - 8..]).is_empty() and tab.has_text(css("main"), "No results")
    for word in ["Memphis", "Tuesday"] { expect found_by(tab, word) == ["Acme", "Bolt"] }
    for word in ["Reefer", "465"] { expect found_by(tab, word) == ["Acme"] }
  })
}

test "deals are found by their trailer" with test_tabs {
  play(() => {
    office = open_office()
    sign(office.sam, office.tulsa_trip, office.acme_tulsa_load)
    sign(office.sue, office.memphis_trip, office.bolt_load)
    tab = office.dee.open_tab("/deals")
    expect found_by(tab, "Reefer") == ["Acme"]
    expect found_by(tab, "Dry van") == ["Bolt"]
  })
}
