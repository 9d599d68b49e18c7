import calls { ExportCall, Seen }
import test_tabs { css }
import server/scenarios
import ./account { sign_in_by_form, signed_in }
import ./main { play }
import ./office { open_office }
import ./people { invited }
import ./sales { ranking_for, sign }
import ./shippers { Details }

with scenarios

pub fn logging_call(
  shipper_id: Str,
  outcome: Outcome,
  note: Note = "",
  next_call: time.Date? = none,
) -> ExportCall<()> {
  Server.phone_calls.log(shipper_id, CallReport { outcome, note, next_call })
}

test "a salesperson logs calls, and sees the newest first" with test_tabs {
  play(() => {
    office = open_office()
    office.sam.send(logging_call(office.acme, :no_answer))
    office.sue.send(logging_call(office.bolt, :spoke, "About another shipper"))
    tab = office.sam.open_tab("/shippers/{office.acme}")
    tab.click("Log a call")
    tab.type("Note", "Rita wants it under $600.")
    tab.click("Save call")  // It has no outcome yet, so the form stays.
    tab.click("Quoted a rate")
    tab.click("Save call")
    expect tab.texts(css(".call strong")) == ["Quoted a rate", "No answer"]
    expect tab.texts(css(".call p")) == ["Rita wants it under $600."]
  })
}

test "the next call can't be planned for a day that has passed" with test_tabs {
  play(() => {
    office = open_office()
    tab = office.sam.open_tab("/shippers/{office.acme}")
    tab.click("Log a call")
    tab.click("No answer")
    tab.type("Call again on", "2027-02-28")
    tab.click("Save call")
    expect tab.is_visible("The day to call again has already passed. Choose today or later.")
    expect office.sam.send(Server.phone_calls.list(office.acme)).is_empty()
  })
}

test "a shipper that says no leaves the list until a better call" {
  play(() => {
    office = open_office()
    office.sam.send(logging_call(office.acme, :declined))
    expect ranking_for(office.dee) == ["Bolt 285", "Cask 215"]
    office.sam.send(logging_call(office.acme, :spoke))
    expect ranking_for(office.dee) == ["Acme 465", "Bolt 285", "Cask 215"]
  })
}

test "only its salesperson and managers read or log a shipper's calls, and a handover moves that" {
  play(() => {
    (office, manager, (pat, pat_id)) =
      (open_office(), signed_in("admin"), invited("Pat", :salesperson))
    office.sam.send(logging_call(office.acme, :spoke, "They'd pay 900."))
    reading = Server.phone_calls.list(office.acme)
    expect manager.send(reading).size == 1
    for other in [copy pat, copy office.dee] {
      expect other.send(reading).is_empty()
      expect other.send(logging_call(office.acme, :declined)) fails e and e.kind is :forbidden
    }

    manager.send(Server.shippers.hand_over(office.acme, pat_id))
    expect pat.send(reading)[0].note == "They'd pay 900." and office.sam.send(reading).is_empty()
  })
}

test "a shipper that has been called can be removed" {
  play(() => {
    office = open_office()
    office.sam.send(logging_call(office.acme, :declined, "They've gone out of business."))
    office.sam.send(Server.shippers.remove(office.acme, Seen.of(Details { name: "Acme" })))
    expect office.sam.send(Server.phone_calls.list(office.acme)).is_empty()
  })
}

test "a shipper that says no and then signs is back on the list with its other loads" {
  play(() => {
    office = open_office()
    office.sam.send(logging_call(office.acme, :declined))
    sign(office.sam, office.memphis_trip, office.acme_load)
    expect ranking_for(office.dee) == ["Cask 215", "Acme 180", "Bolt 0"]
  })
}

test "a note outlasts its dialog being dismissed, but not Cancel, a save or a sign-out"
    with test_tabs {
  play(() => {
    office = open_office()
    tab = office.sam.open_tab("/shippers/{office.acme}")
    tab.click("Log a call")
    tab.click("Quoted a rate")
    tab.type("Note", "Rita wants it under $600.")
    tab.press("escape")
    tab.click("Log a call")
    expect tab.value("Note") == "Rita wants it under $600."

    ending = each("Cancel", "Save call", "Sign out")
    if ending == "Sign out" {
      tab.press("escape")
      tab.click(ending)
      sign_in_by_form(tab, "sam", "a-password")
      tab.visit("/shippers/{office.acme}")
    } else {
      tab.click(ending)
    }

    tab.click("Log a call")
    expect tab.value("Note") == ""
  })
}
