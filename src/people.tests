import calls { Edit, Seen }
import tasks
import test_tabs { BrowserTab, css, open_tab }
import server/scenarios { TestClient, anonymous, becomes_true, checkpoint, kill, start, wait }
import ./account { join_by_form, joined_as, mailed_code, signed_in }
import ./helpers/examples { Filler }
import ./helpers/office { manager, office_with_a_sale }
import ./helpers/requests { release_trip }
import ./history
import ./main { play }
import ./people
import ./reset
import ./roles { Role }

// Returns someone whom the manager has invited, and their account's id.
pub fn invited(name: Str, role: Role = :waiting) -> (TestClient, Text) {
  (admin, since) = (signed_in("admin"), checkpoint())
  admin.send(Server.people.invite(name, "{name.lower_ascii()}@example.com", role))
  anonymous().send(Server.reset.set_password(mailed_code(name, since), "a-password"))
  (signed_in(name), id_of(admin, name))
}

pub fn id_of(staff: TestClient, name: Str) -> Text {
  everyone = staff.send(Server.people.list())
  copy (everyone.first_where(it => it.email == "{name.lower_ascii()}@example.com")
    else panic("not listed")).id
}

test "a manager invites a dispatcher, changes their role, and disables them"
    with scenarios, test_tabs {
  play(() => {
    (office, since) = (signed_in("admin").open_tab("/account"), checkpoint())
    office.click("People")
    office.click("Invite someone")
    office.type("Their name", "ann")
    office.type("Their email", "ann@example.com")
    office.type("Their role", "dispatcher")
    office.click("Invite")
    anonymous().send(Server.reset.set_password(mailed_code("ann", since), "a-password"))

    ann = signed_in("ann")
    expect ann.send(Server.account.me()).role is :dispatcher
    office.click("Change ann@example.com")
    office.click("Make salesperson")
    expect ann.send(Server.account.me()).role is :salesperson
    office.click("Change ann@example.com")
    office.click("Disable")
    expect ann.send(Server.account.me()) fails e and e.kind is :signed_out
  })
}

test "only a manager can invite someone, give a role or disable an account" with scenarios {
  play(() => {
    (ann, ann_id) = invited("ann", each(Role.waiting, Role.salesperson, Role.dispatcher))
    (_, bo_id) = invited("bo")
    inviting = Server.people.invite("cy", "cy@example.com", :waiting)
    expect ann.send(inviting) fails e and e.kind is :forbidden
    expect ann.send(Server.people.set_role(ann_id, :manager)) fails e and e.kind is :forbidden
    expect ann.send(Server.people.set_disabled(bo_id, true)) fails e and e.kind is :forbidden
  })
}

test "a manager can disable another, even the first, but can't change their own account"
    with scenarios {
  play(() => {
    ((ann, ann_id), first) = (invited("ann", :manager), signed_in("admin"))
    ann.send(Server.people.set_disabled(id_of(ann, "admin"), true))
    expect first.send(Server.people.list()) fails e and e.kind is :signed_out
    expect ann.send(Server.people.set_disabled(ann_id, true)) fails e and e.kind is :forbidden
    expect ann.send(Server.people.set_role(ann_id, :dispatcher)) fails e and e.kind is :forbidden
  })
}

test "a newcomer sees nothing until a manager gives them a role" with scenarios, test_tabs {
  play(() => {
    newcomer = open_tab("/")
    join_by_form(newcomer, "ann")
    expect newcomer.is_visible("You've joined. Now ask a manager to give you a role.")
    expect newcomer.is_visible("Sign out")

    office = signed_in("admin").open_tab("/people")
    office.click("Change ann@example.com")
    office.click("Make salesperson")
    expect becomes_true(15s, () => newcomer.is_visible("Add a shipper"))
    expect not newcomer.is_visible("People")
  })
}

// ## Names

test "a salesperson can't rename himself, and so pass his sale off as a colleague's"
    with scenarios {
  play(() => {
    office = office_with_a_sale()
    renaming = Server.people.rename(
      id_of(office.meg, "Sam"),
      Edit.of("Sam", each<UserName>("Sue", "Samuel")),
    )
    expect office.sam.send(renaming) fails e and e.kind is :forbidden
    expect office.meg.send(Server.history.latest("")).entries.map(it => it.who) == ["Sam"]
  })
}

test "nobody is invited under the name of someone who has left, and no mail is sent"
    with scenarios {
  play(() => {
    meg = office_with_a_sale().meg
    meg.send(Server.people.set_disabled(id_of(meg, "Sue"), true))
    (everyone, since) = (meg.send(Server.people.list()), checkpoint())
    expect meg.send(Server.people.invite("Sue", "park@example.com", :salesperson)) fails e
      and e.message == "sue@example.com already has the name Sue."
    wait(1m)
    expect meg.send(Server.people.list()) == everyone
    expect since.outgoing_calls("MAIL park@example.com").is_empty()

    inviting = Server.people.invite("Sue Park", "park@example.com", :salesperson)
    meg.send(inviting)
    (first_code, later) = (mailed_code("park", since), checkpoint())
    meg.send(inviting)
    code = mailed_code("park", later)
    expect code != first_code
    anonymous().send(Server.reset.set_password(code, "a-password"))
    expect signed_in("park").send(Server.account.me()).name == "Sue Park"
  })
}

test "a manager renames someone, though not to a colleague's name, and the history follows"
    with scenarios, test_tabs {
  play(() => {
    tab = office_with_a_sale().meg.open_tab("/people")
    rename_by_form(tab, "sam", " sue. ")
    expect tab.is_visible("sue@example.com already has the name Sue.")
    tab.click("Cancel")

    for name in ["Samuel", "SAMUEL"] {
      tab.click("People")
      rename_by_form(tab, "sam", name)
      tab.click("Deals")
      expect tab.texts(css(".event p")) == ["{name} signed Acme to a contract at $600 a load."]
    }
  })
}

fn rename_by_form(tab: BrowserTab, who: Str, name: Str) {
  tab.click("Change {who}@example.com")
  tab.click("Rename")
  tab.type("New name", name)
  tab.click("Save name")
}

test "a stranger who joins under a colleague's name gets no role until they're renamed"
    with scenarios, test_tabs {
  play(() => {
    office = office_with_a_sale()
    stranger = joined_as("ortiz", "Dee")
    tab = office.meg.open_tab("/people")
    tab.click("Change ortiz@example.com")
    tab.click("Make salesperson")
    expect tab.is_visible("dee@example.com already has the name Dee. Rename one of them first.")
    expect stranger.send(Server.account.me()).role is :waiting
    release_trip(office.dee, office.memphis_trip)

    rename_by_form(tab, "ortiz", "Dee Ortiz")
    tab.click("Change ortiz@example.com")
    tab.click("Make salesperson")
    expect stranger.send(Server.account.me()).role is :salesperson
  })
}

type Holder = waiting | invited | working | disabled

test "a name is refused just when another account, of any kind, has its letters and digits" (
  before: Filler,
  between: Filler,
  after: Filler,
  holder: Holder,
  is_twin: Bool,
) with scenarios {
  play(() => {
    meg = signed_in("admin")
    if holder is :waiting {
      _ = joined_as("ann", "Ann Lee")
    } else {
      since = checkpoint()
      meg.send(Server.people.invite("Ann Lee", "ann@example.com", :salesperson))
      code = mailed_code("ann", since)
      if holder is not :invited {
        anonymous().send(Server.reset.set_password(code, "a-password"))
      }

      if holder is :disabled {
        meg.send(Server.people.set_disabled(id_of(meg, "ann"), true))
      }
    }

    ending = if is_twin { "lee" } else { "lea" }
    name: UserName = "{before.written}ANN{between.written}{ending}{after.written}"
    reply = match each("invite", "rename", "give a role") {
      "invite" => meg.post_call(Server.people.invite(name, "bo@example.com", :salesperson))
      "rename" => meg.post_call(Server.people.rename(id_of(meg, "admin"), Edit.of("Manager", name)))
      else => {
        _ = joined_as("bo", name)
        meg.post_call(Server.people.set_role(id_of(meg, "bo"), :salesperson))
      }
    }

    expect reply.status() == if is_twin { 400 } else { 200 }
    expect reply.contains("ann@example.com already has the name Ann Lee.") == is_twin
  })
}

test "the settings add a second manager of the same name, and both work until one is renamed"
    with scenarios {
  play(() => {
    kill()
    start(["ADMIN_EMAIL=second@example.com"])
    first = signed_in("admin")
    expect first.send(Server.people.list()).map(it => it.name) == ["Manager", "Manager"]

    id = id_of(first, "second")
    first.send(Server.people.set_disabled(id, true))
    first.send(Server.people.set_disabled(id, false))
    first.send(Server.people.set_role(id, :dispatcher))
    expect signed_in("second").send(Server.account.me()).role is :dispatcher
    expect first.send(Server.people.rename(id, Edit.of("Manager", "MANAGER"))) fails e
      and e.message == "admin@example.com already has the name Manager."
    _ = first.send(Server.people.rename(id, Edit.of("Manager", "Dee")))
  })
}

test "an invitation isn't sent again under a name that someone has since joined with"
    with scenarios {
  play(() => {
    meg = signed_in("admin")
    inviting = Server.people.invite("Ann", "ann@example.com", :salesperson)
    meg.send(inviting)
    _ = joined_as("stranger", "Ann")
    expect meg.send(inviting) fails e
      and e.message == "stranger@example.com already has the name Ann."
  })
}

test "a withdrawn invitation frees its name" with scenarios {
  play(() => {
    meg = signed_in("admin")
    meg.send(Server.people.invite("Ann", "amm@example.com", :salesperson))
    meg.send(Server.people.withdraw(id_of(meg, "amm")))
    expect meg.send(Server.people.invite("Ann", "ann@example.com", :salesperson)) succeeds
  })
}

test "two managers give one name to two people at the same moment, and exactly one succeeds"
    with scenarios {
  play(() => {
    (office, max) = (office_with_a_sale(), manager("Max"))
    renaming = Server.people.rename(id_of(office.meg, "Sam"), Edit.of("Sam", "Pat"))
    inviting = Server.people.invite("pat", "pat@example.com", :salesperson)
    simulate(only: [], () => {
      replies = tasks.map_index(2, i => {
        if i == 0 { office.meg.post_call(renaming) } else { max.post_call(inviting) }
      })

      expect replies.map(reply => reply.status()).sorted() == [200, 400]
    })
  })
}
