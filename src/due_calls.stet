// Who is reminded of each call that's due.
part of shippers

// Gives the shippers that the user should call, with the longest overdue first.
pub fn calls_due(
  db: State,
  accounts: Members,
  user: User,
  today: time.Date,
) -> List<ListedShipper> {
  claim succeeds == access.has_role(user)
  claim if succeeds {
    every id, saved in db.shippers.contents() {
      result.any(it => it.id == id) == (is_due(saved, today) and is_for(user, saved, accounts))
    }
  }

  claim if succeeds {
    every it in result {
      db.shippers.row(it.id) is some(saved) and saved.next_call == it.pursuit.next_call
    }
  }

  claim if succeeds {
    every i in 1..result.size {
      result[i - 1].pursuit.next_call is some(earlier)
        and result[i].pursuit.next_call is some(later)
        and earlier <= later
    }
  }

  access.permit(user, :look)
  rows = db.shippers.all().to_list()
  theirs = rows.filter(((_, saved)) => access.is_to_call(user, saved, accounts))
  shown = theirs.map(((id, saved)) => listed(db, user, id, saved, today))
  prove every id, saved in db.shippers.contents() {
    if is_for(user, saved, accounts) { theirs.has((id, saved)) }
  }

  prove every (id, saved) in theirs {
    if is_due(saved, today) { shown.any(it => it.id == id and it.pursuit.is_call_due) }
  }

  shown.filter(it => it.pursuit.is_call_due).sorted_by(it => it.pursuit.next_call else today)
}

spec fn is_due(saved: Shipper, today: time.Date) -> Bool {
  saved.next_call is some(day) and day <= today
}

spec fn is_for(user: User, saved: Shipper, accounts: Members) -> Bool {
  (saved.owner_id == user.id and sells(user.role))
    or (user.role == Role.manager.rank()
      and not (accounts.get(saved.owner_id) is some(owner)
        and can_sign_in(owner)
        and sells(owner.role)))
}

spec fn sells(rank: Int) -> Bool {
  rank == Role.salesperson.rank() or rank == Role.manager.rank()
}

spec fn can_sign_in(member: Member) -> Bool { not member.disabled and not member.invited }

// Each due call is on the list of someone who may log it: either any manager, or its salesperson,
// who can sign in.
pub fn no_call_is_forgotten(
  db: State,
  accounts: Members,
  today: time.Date,
  id: Str,
  manager: User,
  owner: User,
) -> ProofOnly<Bool> fails nothing {
  claim result

  saved = db.shippers.get(id) else return proof_only(true)
  (for_manager, for_owner) =
    (is_reminded(db, accounts, manager, today, id), is_reminded(db, accounts, owner, today, id))
  account = accounts.get(saved.owner_id)
  proof_only(
    if is_due(saved, today) and manager.role == Role.manager.rank() {
      for_manager
        or (account is some(member)
          and can_sign_in(member)
          and if owner.id == saved.owner_id and owner.role == member.role { for_owner })
    }
  )
}

fn is_reminded(db: State, accounts: Members, user: User, today: time.Date, id: Str) -> Bool {
  _ = access.own_shipper(db, user, id) catch _ { return false }
  (calls_due(db, accounts, user, today) catch _ { return false }).any(it => it.id == id)
}
