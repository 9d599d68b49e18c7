import calls { ExportCall, Seen }
import test_tabs { BrowserTab, css }
import server/scenarios { TestClient, wait }
import ./account { sign_in_by_form, signed_in }
import ./main { play }
import ./office { meg_the_manager, open_office }
import ./people { invited }
import ./sales { march, ranking_for, sign }
import ./shippers { Details }

with scenarios

pub fn logging_call(
  shipper_id: Str,
  outcome: Outcome,
  note: Note = "",
  next_call: time.Date? = none,
) -> ExportCall<()> {
  Server.phone_calls.log(shipper_id, CallReport { outcome, note, next_call })
}

test "a salesperson logs calls, and sees the newest first" with test_tabs {
  play(() => {
    office = open_office()
    office.sam.send(logging_call(office.acme, :no_answer))
    office.sue.send(logging_call(office.bolt, :spoke, "About another shipper"))
    tab = office.sam.open_tab("/shippers/{office.acme}")
    tab.click("Log a call")
    tab.type("Note", "Rita wants it under $600.")
    tab.click("Save call")  // It has no outcome yet, so the form stays.
    tab.click("Quoted a rate")
    tab.click("Save call")
    expect tab.texts(css(".call strong")) == ["Quoted a rate", "No answer"]
    expect tab.texts(css(".call p")) == ["Rita wants it under $600."]
  })
}

test "the next call can't be planned for a day that has passed" with test_tabs {
  play(() => {
    office = open_office()
    tab = office.sam.open_tab("/shippers/{office.acme}")
    tab.click("Log a call")
    tab.click("No answer")
    tab.type("Call again on", "2027-02-28")
    tab.click("Save call")
    expect tab.is_visible("The day to call again has already passed. Choose today or later.")
    expect office.sam.send(Server.phone_calls.list(office.acme)).is_empty()
  })
}

test "a shipper that says no leaves the list until a better call" {
  play(() => {
    office = open_office()
    office.sam.send(logging_call(office.acme, :declined))
    expect ranking_for(office.dee) == ["Bolt 285", "Cask 215"]
    office.sam.send(logging_call(office.acme, :spoke))
    expect ranking_for(office.dee) == ["Acme 465", "Bolt 285", "Cask 215"]
  })
}

test "only its salesperson and managers read or log a shipper's calls, and a handover moves that" {
  play(() => {
    (office, manager, (pat, pat_id)) =
      (open_office(), signed_in("admin"), invited("Pat", :salesperson))
    office.sam.send(logging_call(office.acme, :spoke, "They'd pay 900."))
    reading = Server.phone_calls.list(office.acme)
    expect manager.send(reading).size == 1
    for other in [copy pat, copy office.dee] {
      expect other.send(reading).is_empty()
      expect other.send(logging_call(office.acme, :declined)) fails e and e.kind is :forbidden
    }

    manager.send(Server.shippers.hand_over(office.acme, pat_id))
    expect pat.send(reading)[0].note == "They'd pay 900." and office.sam.send(reading).is_empty()
  })
}

test "a shipper that has been called can be removed" {
  play(() => {
    office = open_office()
    office.sam.send(logging_call(office.acme, :declined, "They've gone out of business."))
    office.sam.send(Server.shippers.remove(office.acme, Seen.of(Details { name: "Acme" })))
    expect office.sam.send(Server.phone_calls.list(office.acme)).is_empty()
  })
}

test "a shipper that says no and then signs is back on the list with its other loads" {
  play(() => {
    office = open_office()
    office.sam.send(logging_call(office.acme, :declined))
    sign(office.sam, office.memphis_trip, office.acme_load)
    expect ranking_for(office.dee) == ["Cask 215", "Acme 180", "Bolt 0"]
  })
}

test "a note outlasts its dialog being dismissed, but not Cancel, a save or a sign-out"
    with test_tabs {
  play(() => {
    office = open_office()
    tab = office.sam.open_tab("/shippers/{office.acme}")
    tab.click("Log a call")
    tab.click("Quoted a rate")
    tab.type("Note", "Rita wants it under $600.")
    tab.press("escape")
    tab.click("Log a call")
    expect tab.value("Note") == "Rita wants it under $600."

    ending = each("Cancel", "Save call", "Sign out")
    if ending == "Sign out" {
      tab.press("escape")
      tab.click(ending)
      sign_in_by_form(tab, "sam", "a-password")
      tab.visit("/shippers/{office.acme}")
    } else {
      tab.click(ending)
    }

    tab.click("Log a call")
    expect tab.value("Note") == ""
  })
}

// ## The next call

const day_field = "Call again on"

fn next_call_to(viewer: TestClient, shipper_id: Str) -> time.Date? {
  viewer.send(Server.shippers.one(shipper_id)).shipper.pursuit.next_call
}

fn begin_call(tab: BrowserTab) {
  tab.click("Log a call")
  tab.click(css("label", text: "No answer"))
}

test "a planned call stays when another is logged, until its day is typed over or cleared"
    with test_tabs {
  play(() => {
    (office, meg) = (open_office(), meg_the_manager())
    office.sam.send(logging_call(office.acme, :spoke, next_call: march(5)))
    tab = meg.open_tab("/shippers/{office.acme}")
    begin_call(tab)
    expect tab.value(day_field) == "2027-03-05"
    expect tab.is_visible("Blank means no next call.")
    tab.click("Save call")
    expect next_call_to(meg, office.acme) == march(5)

    begin_call(tab)
    tab.type(day_field, "2027-03-08")
    tab.click("Save call")
    expect next_call_to(meg, office.acme) == march(8)

    begin_call(tab)
    expect tab.value(day_field) == "2027-03-08"
    tab.type(day_field, "")
    tab.click("Save call")
    expect next_call_to(meg, office.acme) is none and tab.count(css(".call")) == 4
  })
}

test "a due call is done once one is logged, and one that was planned meanwhile stays"
    with test_tabs {
  play(() => {
    (office, meg) = (open_office(), meg_the_manager())
    (sam, address) = (office.sam, "/shippers/{office.acme}")
    sam.send(logging_call(office.acme, :spoke, next_call: march(1)))
    expect sam.send(Server.shippers.to_call()).size == 1
    sams = sam.open_tab(address)
    begin_call(sams)
    expect sams.value(day_field) == ""
    sams.click("Save call")
    expect sam.send(Server.shippers.to_call()).is_empty()

    megs = meg.open_tab(address)
    begin_call(megs)
    expect megs.value(day_field) == ""
    megs.type("Note", "Left a message.")
    sam.send(logging_call(office.acme, :spoke, next_call: march(9)))
    wait(each(0s, 15s))
    megs.click("Save call")
    expect megs.texts(css(".call p")) == ["Left a message."]
    expect next_call_to(meg, office.acme) == march(9)
  })
}
