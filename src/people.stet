// What managers do to other people's accounts, including other managers'. Nobody can change their
// own role or disable themselves, so a manager is always left.
//
// Nothing here sets a password or an address, since whoever can do that can sign in as anyone, and
// read what's private to them. People choose their own passwords, by a link that's mailed to them.
import calls { Edit }
import fields
import server/backend { After, Staff, Tx }
import server/members
import server/password_reset
import ./access
import ./account
import ./account { UserName }
import ./account_mail
import ./roles
import ./roles { Role }
import ./state { database, State }

// If the role went to whoever joined first, a stranger could take over a new server. If no manager
// can sign in, a new ADMIN_EMAIL adds another, who can then disable the old ones.
pub fn add_first_manager() {
  members.add_admin_from_env_with(
    "ADMIN_EMAIL",
    "ADMIN_PASSWORD",
    database,
    Role.manager.rank(),
    (draft, manager) => { draft.state.names.insert(manager.id, "Manager") },
  )
}

pub data Person {
  key id: Text,
  name: UserName,
  email: Text,
  role: Role,
  is_invited: Bool,
  is_disabled: Bool,
  may_change: Bool,
  can_take_shippers: Bool,
}

pub Person is fields.Fields

export query list(staff: Staff) -> List<Person> {
  database.members().list().items.filter_map(member => Person {
    id: member.id,
    name: try database.state().names.get(member.id),  // They may just have been withdrawn.
    email: member.name,
    role: roles.with_rank(member.role),
    is_invited: member.invited,
    is_disabled: member.disabled,
    may_change: member.id != staff.id,
    can_take_shippers: access.can_take_shippers(member),
  })
}

// Adds a member, and mails them a link. Until they've used it, inviting them again sends a new one.
// Checking the mail settings needs a port, which a transaction can't use. So this returns `After`,
// and Invitation's `save` is the transaction.
export mutation invite(_: Staff, name: UserName, email: Text, role: Role) -> After<Invitation, ()> {
  account_mail.check_can_send()
  After(Invitation { name, email, role })
}

data Invitation { name: UserName, email: Text, role: Role }

Invitation is backend.Change {
  fn save(self, staff: Staff, edit db: State, edit tx: Tx) {
    // State.rules doesn't see a second invitation that has the same name as the first.
    claim if succeeds {
      any id, name in db.names.contents() { name == @name and db.has_own_name(id) }
    }

    member = password_reset.invite(edit tx, @email, members.as_staff(staff), database)
    members.set_role(edit tx, member.id, @role.rank(), members.as_staff(staff), database)
    db.names.put(member.id, @name)
    check_name_is_own(db, tx, member.id)
  }
}

// Removes someone who hasn't accepted, which ends their link and frees their address.
export mutation withdraw(staff: Staff, edit db: State, edit tx: Tx, id: Text) {
  members.withdraw_invitation(edit tx, id, members.as_staff(staff), database)
  db.names.remove(id)
}

export mutation set_role(staff: Staff, edit db: State, edit tx: Tx, id: Text, role: Role) {
  // State.rules can't see what role someone had.
  claim if succeeds and (old tx).members.get(id)?.role == Role.waiting.rank() {
    role is :waiting or db.has_own_name(id)
  }

  was_waiting = tx.members.get(id)?.role == Role.waiting.rank()
  members.set_role(edit tx, id, role.rank(), members.as_staff(staff), database)
  if was_waiting and role is not :waiting {
    check_name_is_own(db, tx, id, advice: " Rename one of them first.")
  }
}

// A manager can rename anyone, including themselves.
export mutation rename(
  _: Staff,
  edit db: State,
  edit tx: Tx,
  id: Text,
  name: Edit<UserName>,
) -> UserName {
  saved = db.names.get(id) else fail calls.not_found("That account has been removed.")
  changed = name.over(saved)
  db.names.put(id, changed)
  check_name_is_own(db, tx, id)
  changed
}

// The refusal has someone's address, so only a manager may get it.
fn check_name_is_own(db: State, tx: Tx, id: Str, advice: Str = "") {
  other_id = db.namesake(id) else return
  email = tx.members.get(other_id)?.name else panic("a name goes when its account does")
  fail calls.invalid(
    "{email} already has the name {account.name_of(db, other_id)}.{advice}",
    field: "name",
  )
}

// For someone who has left. They're signed out and can't sign in, and their rows stay.
export mutation set_disabled(
  staff: Staff,
  edit _db: State,
  edit tx: Tx,
  id: Text,
  is_disabled: Bool,
) {
  if is_disabled {
    members.disable(edit tx, id, members.as_staff(staff), database)
  } else {
    members.enable(edit tx, id, members.as_staff(staff), database)
  }
}
