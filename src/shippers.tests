import tasks
import test_tabs { css }
import server/scenarios { TestClient, becomes_true, wait }
import ./account { signed_in }
import ./deals
import ./helpers/examples { Filler, march }
import ./helpers/office { dispatcher, manager, office_with_a_sale, open_office, salesperson }
import ./helpers/requests { add_shipper, logging_call, release_trip, selling, sign }
import ./history
import ./main { play }
import ./people { id_of, invited }
import ./roles { Role }

with scenarios

test "a salesperson adds a shipper, corrects it, and removes it" with test_tabs {
  play(() => {
    _ = add_shipper(salesperson("Sue"), "Bolt Works")
    tab = salesperson("Sam").open_tab("/shippers")
    tab.click("Add a shipper")
    tab.type("Company", "Acme Paper")
    tab.type("Who to ask for", "Rita")
    tab.click("Save shipper")
    expect tab.is_visible("Rita · Looked after by Sam")

    tab.click("Edit shipper")
    tab.type("Phone", "555-0101")
    tab.click("Save shipper")
    expect tab.is_visible("Rita · 555-0101 · Looked after by Sam")
    tab.click("Shippers")
    expect tab.texts(css("tbody a")) == ["Acme Paper", "Bolt Works"]

    tab.click("Acme Paper")
    tab.click("Remove shipper")
    tab.click("Remove")
    expect tab.texts(css("tbody a")) == ["Bolt Works"]
  })
}

test "a second salesperson who adds the same shipper is told who has it" with test_tabs {
  play(() => {
    _ = add_shipper(salesperson("Sue"), "Acme Paper")
    tab = salesperson("Sam").open_tab("/shippers")
    tab.click("Add a shipper")
    tab.type("Company", "ACME paper ")
    tab.click("Save shipper")
    expect tab.is_visible("Acme Paper is already listed, and Sue looks after it.")
  })
}

test "nobody else is offered or allowed a change to a salesperson's shipper" with test_tabs {
  play(() => {
    id = add_shipper(salesperson("Sue"), "Acme")
    (other, other_id) = invited("Pat", each(:salesperson, :dispatcher))
    tab = other.open_tab("/shippers/{id}")
    expect tab.is_visible("Acme") and not tab.is_visible("Edit shipper")

    seen = Details { name: "Acme" }
    renaming = Server.shippers.change(id, Edit.of(seen, Details { name: "Mine" }))
    expect other.send(renaming) fails e and e.kind is :forbidden
    expect other.send(Server.shippers.remove(id, Seen.of(seen))) fails e and e.kind is :forbidden
    expect other.send(Server.shippers.hand_over(id, other_id)) fails e and e.kind is :forbidden
  })
}

test "a manager hands a shipper to another salesperson, and to nobody else" with test_tabs {
  play(() => {
    (manager, sue, (sam, sam_id)) =
      (signed_in("admin"), salesperson("Sue"), invited("Sam", :salesperson))
    id = add_shipper(sue, "Acme")
    (_, leaver_id) = invited("Lee", :salesperson)
    manager.send(Server.people.set_disabled(leaver_id, true))
    for unfit_id in [invited("Dee", :dispatcher).1, leaver_id, "nobody"] {
      expect manager.send(Server.shippers.hand_over(id, unfit_id)) fails e and e.kind is :invalid
    }

    tab = manager.open_tab("/shippers/{id}")
    tab.click("Hand over")
    expect tab.texts(css("option")) == ["Choose…", "Manager", "Sue", "Sam"]
    tab.type("New salesperson", sam_id)
    tab.click("Hand it over")
    expect sam.send(Server.shippers.one(id)).may_change
    expect not sue.send(Server.shippers.one(id)).may_change
  })
}

test "a dispatcher can't add a shipper" with test_tabs {
  play(() => {
    dee = dispatcher()
    expect not dee.open_tab("/shippers").is_visible("Add a shipper")
    expect add_shipper(dee, "Acme") fails e
      and e.message == "Only a salesperson or a manager can do that."
  })
}

test "a shipper can't take another's name, or be removed from a screen that's behind" {
  play(() => {
    sam = salesperson("Sam")
    (id, _) = (add_shipper(sam, "Acme"), add_shipper(sam, "Bolt"))
    seen = Details { name: "Acme" }
    expect sam.send(Server.shippers.change(id, Edit.of(seen, Details { name: "bolt" }))) fails e
      and e.message == "Bolt is already listed, and Sam looks after it."

    _ = sam.send(Server.shippers.change(id, Edit.of(seen, Details { name: "Acme Paper" })))
    expect sam.send(Server.shippers.remove(id, Seen.of(seen))) fails e
      and e.code == "changed_elsewhere"
  })
}

test "a shipper's screen opens when its salesperson has the longest name allowed" with test_tabs {
  play(() => {
    (sam, sam_id) = invited("Sam", :salesperson)
    name = account.UserName.of("S".repeat(100)) else panic("it's within the limit")
    _ = signed_in("admin").send(Server.people.rename(sam_id, Edit.of("Sam", name)))
    tab = signed_in("admin").open_tab("/shippers/{add_shipper(sam, "Acme")}")
    expect tab.is_visible("Looked after by {name}") and tab.is_visible("Hand over")
  })
}

test "a shipper isn't added twice by spacing or punctuating its name another way" {
  play(() => {
    _ = add_shipper(salesperson("Sue"), "Acme Paper, Inc.")
    expect add_shipper(salesperson("Sam"), each("Acme  Paper, Inc.", "Acme Paper Inc")) fails e
      and e.message == "Acme Paper, Inc. is already listed, and Sue looks after it."
  })
}

test "a new or edited shipper is refused just when its name has another's letters and digits" (
  before: Filler,
  between: Filler,
  after: Filler,
  is_twin: Bool,
) {
  play(() => {
    sam = salesperson("Sam")
    (_, id) = (add_shipper(sam, "Acme, Inc."), add_shipper(sam, "Bolt"))
    ending = if is_twin { "inc" } else { "ink" }
    details = Details { name: "{before.written}ACME{between.written}{ending}{after.written}" }
    reply = if each(true, false) {
      sam.post_call(Server.shippers.add(details))
    } else {
      sam.post_call(Server.shippers.change(id, Edit.of(Details { name: "Bolt" }, details)))
    }

    expect reply.status() == if is_twin { 400 } else { 200 }
  })
}

// ## The name of a shipper that has a deal

const rename_refusal = "Acme has a deal, so its name can only be respelled. For any other name, a dispatcher must first release its trips."

test "a shipper that has a deal can be respelled, and is only renamed after a release"
    with test_tabs {
  play(() => {
    office = open_office()
    (meg, dee, sam, trip_id) = (office.meg, office.dee, office.sam, office.memphis_trip)
    sign(sam, trip_id, office.acme_load)
    tab = (if each(true, false) { sam } else { meg }).open_tab("/shippers/{office.acme}")
    tab.click("Edit shipper")
    tab.type("Company", "Zenith Steel")
    tab.type("Phone", "555-0101")
    tab.click("Save shipper")
    expect tab.is_visible(rename_refusal)
    expect sam.send(Server.shippers.one(office.acme)).shipper.details == Details { name: "Acme" }

    tab.type("Company", "ACME")
    tab.click("Save shipper")
    expect tab.texts(css("main hgroup > *")) == ["ACME", "555-0101 · Looked after by Sam"]
    expect dee.open_tab("/deals").texts(css(".event p"))
      == ["Sam signed Acme to a contract at $600 a load."]

    release_trip(dee, trip_id)
    tab.click("Edit shipper")
    tab.type("Company", "Zenith Steel")
    tab.click("Save shipper")
    expect tab.texts(css("h1")) == ["Zenith Steel"]
  })
}

test "a name that was typed before a sale is refused, and a shipper with no deal is renamed"
    with test_tabs {
  play(() => {
    office = open_office()
    meg = office.meg
    tab = office.sam.open_tab("/shippers/{office.acme}")
    tab.click("Edit shipper")
    tab.type("Company", "Zenith Steel")
    sign(meg, office.tulsa_trip, office.acme_tulsa_load)
    wait(each(0s, 15s))
    tab.click("Save shipper")
    expect tab.is_visible(rename_refusal)
    expect meg.open_tab("/trips/{office.tulsa_trip}").is_visible("Sold to Acme")

    renaming = Edit.of(Details { name: "Bolt" }, Details { name: "Bolt Freight" })
    expect office.sue.send(Server.shippers.change(office.bolt, renaming)).name == "Bolt Freight"
  })
}

test "a shipper keeps its name until the last of its trips is released, trial or not" {
  play(() => {
    office = open_office()
    (dee, sam) = (office.dee, office.sam)
    sign(sam, office.memphis_trip, office.acme_load)
    sign(sam, office.tulsa_trip, office.acme_tulsa_load, :trial(march(2)))
    wait(72h)
    renaming = Edit.of(Details { name: "Acme" }, Details { name: "Acmé" })
    for trip_id in [copy office.memphis_trip, copy office.tulsa_trip] {
      expect sam.send(Server.shippers.change(office.acme, renaming)) fails e
        and e.message == rename_refusal
      release_trip(dee, trip_id)
    }

    expect sam.send(Server.shippers.change(office.acme, renaming)).name == "Acmé"
  })
}

test "a renaming at the moment of a sale is saved before it, or not at all" {
  play(() => {
    office = open_office()
    meg = office.meg
    edit_name = Edit.of(Details { name: "Acme" }, Details { name: "Zenith Steel" })
    renaming = Server.shippers.change(office.acme, edit_name)
    sale = selling(meg, office.memphis_trip, office.acme_load)
    simulate(only: [], () => {
      statuses = tasks.map_index(2, i => {
        if i == 0 { office.sam.post_call(renaming).status() } else { meg.post_call(sale).status() }
      })

      expect statuses == [200, 200] or statuses == [400, 200]
      buyer = if statuses[0] == 200 { "Zenith Steel" } else { "Acme" }
      expect meg.send(Server.deals.list()).map(it => it.shipper) == [buyer]
      expect meg.send(Server.history.latest("")).entries.map(it => it.shipper) == [buyer]
    })
  })
}

// ## Calls that are due

fn plan_call(seller: TestClient, shipper_id: Str, day: Int) {
  seller.send(logging_call(shipper_id, :quoted, next_call: march(day)))
}

// Gives each call on their first screen, with whose shipper it is if that's shown.
fn calls_shown(viewer: TestClient) -> List<Text> {
  viewer.open_tab("/").texts(css(".due strong, .due .badge"))
}

test "the managers get a leaver's due calls, in one list with their own, until a handover"
    with test_tabs {
  play(() => {
    office = office_with_a_sale()
    (meg, max, sam, sue) = (office.meg, manager("Max"), office.sam, office.sue)
    plan_call(meg, add_shipper(meg, "Elm"), 2)
    cedar = add_shipper(sue, "Cedar")
    plan_call(sue, cedar, 1)
    plan_call(sue, add_shipper(sue, "Dune"), 4)
    plan_call(sam, office.acme, 3)
    wait(48h)

    meg.send(Server.people.set_disabled(id_of(meg, "Sue"), true))
    expect calls_shown(meg) == ["Cedar", "Sue's shipper", "Elm"]
    expect calls_shown(max) == ["Cedar", "Sue's shipper"]
    expect calls_shown(sam) == ["Acme"]

    meg.send(Server.shippers.hand_over(cedar, id_of(meg, "Sam")))
    expect calls_shown(meg) == ["Elm"]
    expect calls_shown(max).is_empty()
    expect calls_shown(sam) == ["Cedar", "Acme"]
  })
}

test "the managers have a salesperson's due calls for as long as he's a dispatcher" with test_tabs {
  play(() => {
    office = office_with_a_sale()
    (meg, max, sam) = (office.meg, manager("Max"), office.sam)
    plan_call(sam, office.acme, 1)
    already_open = max.open_tab("/")

    meg.send(Server.people.set_role(id_of(meg, "Sam"), :dispatcher))
    expect calls_shown(meg) == ["Acme", "Sam's shipper"]
    expect calls_shown(max) == ["Acme", "Sam's shipper"]
    expect calls_shown(sam).is_empty()
    expect becomes_true(15s, () => already_open.is_visible("Sam's shipper"))

    meg.send(Server.people.set_role(id_of(meg, "Sam"), :salesperson))
    expect calls_shown(meg).is_empty() and calls_shown(max).is_empty()
    expect calls_shown(sam) == ["Acme"]
  })
}

test "whatever becomes of its salesperson, a due call is shown to someone until they've made it" {
  play(() => {
    (meg, (pat, pat_id)) = (signed_in("admin"), invited("Pat", each(:salesperson, :manager)))
    (dee, sam) = (dispatcher(), salesperson("Sam"))
    id = add_shipper(pat, "Cedar")
    plan_call(pat, id, 1)
    (role, is_disabled) = (each(Role.all), each(false, true))
    meg.send(Server.people.set_role(pat_id, role))
    if is_disabled { meg.send(Server.people.set_disabled(pat_id, true)) }

    asking = Server.shippers.to_call()
    is_working = not is_disabled and role is :salesperson | :manager
    caller = if is_working { pat } else { copy meg }
    expect caller.send(asking).map(it => (it.id, it.owner, it.is_own)) == [(id, "Pat", is_working)]
    expect meg.send(asking).is_empty() == is_working
    expect dee.send(asking).is_empty() and sam.send(asking).is_empty()

    plan_call(caller, id, 2)
    expect caller.send(asking).is_empty()
    expect meg.send(Server.shippers.one(id)).shipper.owner == "Pat"
  })
}

test "a salesperson who is enabled again has her due calls back" {
  play(() => {
    (meg, (sue, sue_id)) = (signed_in("admin"), invited("Sue", :salesperson))
    plan_call(sue, add_shipper(sue, "Cedar"), 1)
    for is_disabled in [true, false] { meg.send(Server.people.set_disabled(sue_id, is_disabled)) }
    expect meg.send(Server.shippers.to_call()).is_empty()
    expect signed_in("Sue").send(Server.shippers.to_call()).size == 1
  })
}

test "the only two managers put each other out at the same moment, and one is left with the calls" {
  play(() => {
    (first, (max, max_id)) = (signed_in("admin"), invited("Max", :manager))
    plan_call(first, add_shipper(first, "Cedar"), 1)
    plan_call(max, add_shipper(max, "Elm"), 1)
    (managers, other_ids) = ([copy first, max], [max_id, id_of(first, "admin")])
    disables = each(true, false)
    simulate(only: [], () => {
      statuses = tasks.map_index(2, i => {
        ousting = if disables {
          Server.people.set_disabled(other_ids[i], true)
        } else {
          Server.people.set_role(other_ids[i], :dispatcher)
        }

        managers[i].post_call(ousting).status()
      })

      expect statuses.count(status => status == 200) == 1
      left = managers[if statuses[0] == 200 { 0 } else { 1 }]
      expect left.send(Server.shippers.to_call()).size == 2
    })
  })
}
