import calls { ExportCall, Seen }
import test_tabs { BrowserTab, css }
import server/scenarios { TestClient, wait }
import ./account { sign_in_by_form }
import ./helpers/examples { march }
import ./helpers/office { manager, open_office, salesperson }
import ./helpers/readings { ranking_for }
import ./helpers/requests { add_shipper, logging_call, sign }
import ./main { play }
import ./people { invited }
import ./shippers { Details }

with scenarios

test "a salesperson logs calls, and sees the newest first" with test_tabs {
  play(() => {
    office = open_office()
    office.sam.send(logging_call(office.acme, :no_answer))
    office.sue.send(logging_call(office.bolt, :spoke, "About another shipper"))
    tab = office.sam.open_tab("/shippers/{office.acme}")
    tab.click("Log a call")
    tab.type("Note", "Rita wants it under $600.")
    tab.click("Save call")  // It has no outcome yet, so the form stays.
    tab.click("Quoted a rate")
    tab.click("Save call")
    expect tab.texts(css(".call strong")) == ["Quoted a rate", "No answer"]
    expect tab.texts(css(".call p")) == ["Rita wants it under $600."]
  })
}

test "the next call can't be planned for a day that has passed" with test_tabs {
  play(() => {
    office = open_office()
    tab = office.sam.open_tab("/shippers/{office.acme}")
    tab.click("Log a call")
    tab.click("No answer")
    tab.type("Call again on", "2027-02-28")
    tab.click("Save call")
    expect tab.is_visible("The day to call again has already passed. Choose today or later.")
    expect office.sam.send(Server.phone_calls.list(office.acme)).is_empty()
  })
}

test "a shipper that says no leaves the list until a better call" {
  play(() => {
    office = open_office()
    office.sam.send(logging_call(office.acme, :declined))
    expect ranking_for(office.dee) == ["Bolt 285", "Cask 215"]
    office.sam.send(logging_call(office.acme, :spoke))
    expect ranking_for(office.dee) == ["Acme 465", "Bolt 285", "Cask 215"]
  })
}

test "only its salesperson and managers read or log a shipper's calls, and a handover moves that" {
  play(() => {
    (office, (pat, pat_id)) = (open_office(), invited("Pat", :salesperson))
    office.sam.send(logging_call(office.acme, :spoke, "They'd pay 900."))
    reading = Server.phone_calls.list(office.acme)
    expect office.meg.send(reading).size == 1
    for other in [copy pat, copy office.dee] {
      expect other.send(reading).is_empty()
      expect other.send(logging_call(office.acme, :declined)) fails e and e.kind is :forbidden
    }

    office.meg.send(Server.shippers.hand_over(office.acme, pat_id))
    expect pat.send(reading)[0].note == "They'd pay 900." and office.sam.send(reading).is_empty()
  })
}

test "a shipper that has been called can be removed" {
  play(() => {
    office = open_office()
    office.sam.send(logging_call(office.acme, :declined, "They've gone out of business."))
    office.sam.send(Server.shippers.remove(office.acme, Seen.of(Details { name: "Acme" })))
    expect office.sam.send(Server.phone_calls.list(office.acme)).is_empty()
  })
}

test "a shipper that says no and then signs is back on the list with its other loads" {
  play(() => {
    office = open_office()
    office.sam.send(logging_call(office.acme, :declined))
    sign(office.sam, office.memphis_trip, office.acme_load)
    expect ranking_for(office.dee) == ["Cask 215", "Acme 180", "Bolt 0"]
  })
}

test "a note outlasts its dialog being dismissed, but not Cancel, a save or a sign-out"
    with test_tabs {
  play(() => {
    office = open_office()
    tab = office.sam.open_tab("/shippers/{office.acme}")
    tab.click("Log a call")
    tab.click("Quoted a rate")
    tab.type("Note", "Rita wants it under $600.")
    tab.press("escape")
    tab.click("Log a call")
    expect tab.value("Note") == "Rita wants it under $600."

    ending = each("Cancel", "Save call", "Sign out")
    if ending == "Sign out" {
      tab.press("escape")
      tab.click(ending)
      sign_in_by_form(tab, "sam", "a-password")
      tab.visit("/shippers/{office.acme}")
    } else {
      tab.click(ending)
    }

    tab.click("Log a call")
    expect tab.value("Note") == ""
  })
}

// ## The next call

const day_field = "Call again on"

fn next_call_to(viewer: TestClient, shipper_id: Str) -> time.Date? {
  viewer.send(Server.shippers.one(shipper_id)).shipper.pursuit.next_call
}

fn begin_call(tab: BrowserTab) {
  tab.click("Log a call")
  tab.click(css("label", text: "No answer"))
}

test "a planned call stays when another is logged, until its day is typed over or cleared"
    with test_tabs {
  play(() => {
    office = open_office()
    meg = office.meg
    office.sam.send(logging_call(office.acme, :spoke, next_call: march(5)))
    tab = meg.open_tab("/shippers/{office.acme}")
    begin_call(tab)
    expect tab.value(day_field) == "2027-03-05"
    expect tab.is_visible("Blank means no next call.")
    tab.click("Save call")
    expect next_call_to(meg, office.acme) == march(5)

    begin_call(tab)
    tab.type(day_field, "2027-03-08")
    tab.click("Save call")
    expect next_call_to(meg, office.acme) == march(8)

    begin_call(tab)
    expect tab.value(day_field) == "2027-03-08"
    tab.type(day_field, "")
    tab.click("Save call")
    expect next_call_to(meg, office.acme) is none and tab.count(css(".call")) == 4
  })
}

test "a due call is done once one is logged, and one that was planned meanwhile stays"
    with test_tabs {
  play(() => {
    office = open_office()
    (meg, sam, address) = (office.meg, office.sam, "/shippers/{office.acme}")
    sam.send(logging_call(office.acme, :spoke, next_call: march(1)))
    expect sam.send(Server.shippers.to_call()).size == 1
    sams = sam.open_tab(address)
    begin_call(sams)
    expect sams.value(day_field) == ""
    sams.click("Save call")
    expect sam.send(Server.shippers.to_call()).is_empty()

    megs = meg.open_tab(address)
    begin_call(megs)
    expect megs.value(day_field) == ""
    megs.type("Note", "Left a message.")
    sam.send(logging_call(office.acme, :spoke, next_call: march(9)))
    wait(each(0s, 15s))
    megs.click("Save call")
    expect megs.texts(css(".call p")) == ["Left a message."]
    expect next_call_to(meg, office.acme) == march(9)
  })
}

test "a screen that has been open since yesterday doesn't start the form with today's call"
    with test_tabs {
  play(() => {
    office = open_office()
    office.sam.send(logging_call(office.acme, :spoke, next_call: march(2)))
    wait(14h + 50m)
    tab = office.sam.open_tab("/shippers/{office.acme}")
    wait(each(11m, 1h))
    begin_call(tab)
    expect tab.value(day_field) == ""
  })
}

type DaysAhead = Int where 0 <= it <= 2

// What can happen between opening the form and saving it.
type Meanwhile =
  | sam_plans(DaysAhead)
  | sam_clears
  | type_day(DaysAhead)
  | clear_day
  | catch_up
  | midnight
  | dismiss
  | reload

type Happenings = List<Meanwhile> where it.size <= 5

// `entered` is what the writer left in the day's field, and is none if they never changed it.
data Diary { today: Int = 1, plan: Int? = none, entered: Int?? = none }

fn Diary.plan_to_keep(self) -> Int? {
  if @plan is some(day) and day > @today { day } else { none }
}

fn as_shown(day: Int?) -> Text {
  if day is some(number) { "{march(number)}" } else { "" }
}

test "whatever happens while a call is written, only a change to its day drops or moves a later plan" (
  first_plan: DaysAhead?,
  happenings: Happenings,
) with test_tabs {
  set_time_limit(5m)
  play(() => check_next_call(first_plan, happenings))
}

fn check_next_call(first_plan: DaysAhead?, happenings: [Meanwhile]) {
  (sam, meg) = (salesperson("Sam"), manager("Meg"))
  acme = add_shipper(sam, "Acme")
  var diary = Diary { plan: first_plan.map(ahead => 1 + ahead) }
  sam.send(logging_call(acme, :spoke, next_call: diary.plan.map(day => march(day))))
  wait(14h + 50m)  // until ten to midnight
  tab = meg.open_tab("/shippers/{acme}")
  begin_call(tab)
  expect tab.value(day_field) == as_shown(diary.plan_to_keep())
  tab.type("Note", "Left a message.")
  for happening in happenings {
    match happening {
      :sam_plans(ahead) => {
        diary.plan = diary.today + ahead
        sam.send(logging_call(acme, :spoke, next_call: march(diary.today + ahead)))
      }
      :sam_clears => {
        diary.plan = none
        sam.send(Server.phone_calls.log(acme, CallReport { outcome: :spoke, clears_plan: true }))
      }
      :type_day(ahead) => enter_day(tab, edit diary, diary.today + ahead)
      :clear_day => enter_day(tab, edit diary, none)
      :catch_up => wait(15s)
      :midnight => if diary.today == 1 {
        wait(10m)
        diary.today = 2
      }
      :dismiss | :reload => {
        if happening is :reload { tab.reload() } else { tab.press("escape") }
        tab.click("Log a call")
      }
    }
  }

  tab.click("Save call")
  is_past = diary.entered is some(some(day)) and day < diary.today
  expect tab.texts(css(".call p")) == if is_past { [] } else { ["Left a message."] }
  expected = if is_past { diary.plan } else { diary.entered else diary.plan_to_keep() }
  expect next_call_to(sam, acme) == expected.map(day => march(day))
}

fn enter_day(tab: BrowserTab, edit diary: Diary, day: Int?) {
  if tab.value(day_field) == as_shown(day) { return }  // That would be no change.
  tab.type(day_field, as_shown(day))
  diary.entered = some(day)
}

test "an unsaved call remembers whether its day was changed" with test_tabs {
  change = each(Meanwhile.catch_up, :clear_day, :type_day(0), :type_day(2))
  play(() => check_next_call(1, [change, :sam_plans(2), each(:dismiss, :reload), :sam_plans(1)]))
}

test "a day that's typed back in is the writer's, though the form began with it" with test_tabs {
  play(() => check_next_call(1, [:type_day(2), :type_day(1), :sam_plans(2)]))
}

test "a plan that comes due while the form is open is done, and isn't refused as past"
    with test_tabs {
  play(() => check_next_call(each(0, 1), [:midnight]))
}
