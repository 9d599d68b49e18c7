import calls { Edit }
import test_tabs { open_tab }
import server/scenarios { TestClient, anonymous, becomes_true, checkpoint, wait }
import ./account { join_by_form, joined_as, mailed_code, signed_in }
import ./main { play }
import ./history
import ./office { office_with_a_sale }
import ./people
import ./reset
import ./roles { Role }

// Returns someone whom the manager has invited, and their account's id.
pub fn invited(name: Str, role: Role = :waiting) -> (TestClient, Text) {
  (admin, since) = (signed_in("admin"), checkpoint())
  admin.send(Server.people.invite(name, "{name.lower_ascii()}@example.com", role))
  anonymous().send(Server.reset.set_password(mailed_code(name, since), "a-password"))
  (signed_in(name), id_of(admin, name))
}

pub fn id_of(staff: TestClient, name: Str) -> Text {
  everyone = staff.send(Server.people.list())
  copy (everyone.first_where(it => it.email == "{name.lower_ascii()}@example.com")
    else panic("not listed")).id
}

test "a manager invites a dispatcher, changes their role, and disables them"
    with scenarios, test_tabs {
  play(() => {
    (office, since) = (signed_in("admin").open_tab("/account"), checkpoint())
    office.click("People")
    office.click("Invite someone")
    office.type("Their name", "ann")
    office.type("Their email", "ann@example.com")
    office.type("Their role", "dispatcher")
    office.click("Invite")
    anonymous().send(Server.reset.set_password(mailed_code("ann", since), "a-password"))

    ann = signed_in("ann")
    expect ann.send(Server.account.me()).role is :dispatcher
    office.click("Change ann@example.com")
    office.click("Make salesperson")
    expect ann.send(Server.account.me()).role is :salesperson
    office.click("Change ann@example.com")
    office.click("Disable")
    expect ann.send(Server.account.me()) fails e and e.kind is :signed_out
  })
}

test "only a manager can invite someone, give a role or disable an account" with scenarios {
  play(() => {
    (ann, ann_id) = invited("ann", each(Role.waiting, Role.salesperson, Role.dispatcher))
    (_, bo_id) = invited("bo")
    inviting = Server.people.invite("cy", "cy@example.com", :waiting)
    expect ann.send(inviting) fails e and e.kind is :forbidden
    expect ann.send(Server.people.set_role(ann_id, :manager)) fails e and e.kind is :forbidden
    expect ann.send(Server.people.set_disabled(bo_id, true)) fails e and e.kind is :forbidden
  })
}

test "a manager can disable another, even the first, but can't change their own account"
    with scenarios {
  play(() => {
    ((ann, ann_id), first) = (invited("ann", :manager), signed_in("admin"))
    ann.send(Server.people.set_disabled(id_of(ann, "admin"), true))
    expect first.send(Server.people.list()) fails e and e.kind is :signed_out
    expect ann.send(Server.people.set_disabled(ann_id, true)) fails e and e.kind is :forbidden
    expect ann.send(Server.people.set_role(ann_id, :dispatcher)) fails e and e.kind is :forbidden
  })
}

test "a newcomer sees nothing until a manager gives them a role" with scenarios, test_tabs {
  play(() => {
    newcomer = open_tab("/")
    join_by_form(newcomer, "ann")
    expect newcomer.is_visible("You've joined. Now ask a manager to give you a role.")
    expect newcomer.is_visible("Sign out")

    office = signed_in("admin").open_tab("/people")
    office.click("Change ann@example.com")
    office.click("Make salesperson")
    expect becomes_true(15s, () => newcomer.is_visible("Add a shipper"))
    expect not newcomer.is_visible("People")
  })
}

// ## Names

test "a salesperson can't rename himself, and so pass his sale off as a colleague's"
    with scenarios {
  play(() => {
    office = office_with_a_sale()
    renaming = Server.account.rename(Edit.of("Sam", each<UserName>("Sue", "Samuel")))
    expect office.sam.send(renaming) fails e and e.kind is :forbidden
    expect office.meg.send(Server.history.latest("")).entries.map(it => it.who) == ["Sam"]
  })
}

test "nobody is invited under the name of someone who has left, and no mail is sent"
    with scenarios {
  play(() => {
    meg = office_with_a_sale().meg
    meg.send(Server.people.set_disabled(id_of(meg, "Sue"), true))
    (everyone, since) = (meg.send(Server.people.list()), checkpoint())
    expect meg.send(Server.people.invite("Sue", "park@example.com", :salesperson)) fails e
      and e.message == "sue@example.com already has the name Sue."
    wait(1m)
    expect meg.send(Server.people.list()) == everyone
    expect since.outgoing_calls("MAIL park@example.com").is_empty()

    inviting = Server.people.invite("Sue Park", "park@example.com", :salesperson)
    meg.send(inviting)
    (first_code, later) = (mailed_code("park", since), checkpoint())
    meg.send(inviting)
    code = mailed_code("park", later)
    expect code != first_code
    anonymous().send(Server.reset.set_password(code, "a-password"))
    expect signed_in("park").send(Server.account.me()).name == "Sue Park"
  })
}

test "a stranger who joins under a colleague's name waits, and isn't given a role" with scenarios {
  play(() => {
    meg = office_with_a_sale().meg
    stranger = joined_as("ortiz", "Dee")
    expect meg.send(Server.people.set_role(id_of(meg, "ortiz"), :salesperson)) fails e
      and e.message.contains("dee@example.com")
    expect stranger.send(Server.account.me()).role is :waiting
  })
}
