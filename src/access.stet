// Who may see and do what. Queries and mutations ask these functions, and don't test the user
// themselves.
import calls
import server/backend { User }
import server/members
import server/private_rows
import ../share/lanes { Route }
import ./account
import ./roles
import ./roles { Role }
import ./state { Load, PairMiles, PhoneCall, Sale, Shipper, State, TownPair, Trip }

pub table Action | refusal: Str {
  look           | "You've joined. Now ask a manager to give you a role."
  plan_trips     | "Only a dispatcher or a manager can change the trips."
  pair_towns     | "Only a dispatcher or a manager can change the nearby towns."
  sell           | "Only a salesperson or a manager can do that."
  release        | "Only a dispatcher can release a trip that has been sold."
  swap_trucks    | "Only a dispatcher can change the truck of a trip that has been sold."
  manage         | "Only a manager can do that."
}

// The first row that matches wins.
table role_may(role: Role, action: Action) -> Bool {
  :waiting                 | _            => false
  _                        | :look        => true
  :dispatcher or :manager  | :plan_trips  => true
  :dispatcher or :manager  | :pair_towns  => true
  :salesperson or :manager | :sell        => true
  :dispatcher              | :release     => true
  :dispatcher              | :swap_trucks => true
  :manager                 | :manage      => true
  _                        | _            => false
}

claim every role: Role { role_may(role, :release) == (role is :dispatcher) }
claim every action: Action { not role_may(:waiting, action) }

pub spec fn has_role(user: User) -> Bool {
  user.role == Role.salesperson.rank()
    or user.role == Role.dispatcher.rank()
    or user.role == Role.manager.rank()
}

// The claims say this in place of `looks_after`, so that a slip there is noticed.
pub spec fn works_on(db: State, user: User, shipper_id: Str) -> Bool {
  db.shippers.row(shipper_id) is some(saved)
    and (user.role == Role.manager.rank()
      or (user.role == Role.salesperson.rank() and saved.owner_id == user.id))
}

pub fn may(user: User, action: Action) -> Bool { role_may(roles.with_rank(user.role), action) }

pub fn permit(user: User, action: Action) {
  if not may(user, action) { fail calls.forbidden(action.refusal) }
}

pub fn trip(db: State, user: User, id: Str, action: Action) -> Trip {
  permit(user, action)
  db.trips.get(id) else fail calls.not_found("That trip has been removed.")
}

pub fn pair_to_change(db: State, user: User, towns: Route) -> (TownPair, PairMiles) {
  permit(user, :pair_towns)
  if state.pair_of(towns.from, towns.to) is some(pair) and db.nearby.get(pair) is some(miles) {
    return (pair, miles)
  }

  fail calls.not_found("That pair has been removed.")
}

pub fn shipper(db: State, user: User, id: Str, action: Action) -> Shipper {
  permit(user, action)
  db.shippers.get(id) else fail calls.not_found("That shipper has been removed.")
}

pub fn is_salesperson_of(user: User, saved: Shipper) -> Bool {
  may(user, :sell) and saved.owner_id == user.id
}

// Whether the user may change this shipper and all that belongs to it.
pub fn looks_after(user: User, saved: Shipper) -> Bool {
  is_salesperson_of(user, saved) or may(user, :manage)
}

pub fn own_shipper(db: State, user: User, id: Str) -> Shipper {
  saved = shipper(db, user, id, :sell)
  if not looks_after(user, saved) {
    owner = account.name_of(db, saved.owner_id)
    fail calls.forbidden("{owner} looks after {saved.name}. A manager can hand it to you.")
  }

  saved
}

// Gives the calls to a shipper, by id and oldest first. This is the only way to read their notes.
pub fn calls_to(db: State, user: User, shipper_id: Str) -> List<(Text, PhoneCall)> {
  claim result.is_empty() or works_on(db, user, shipper_id)
  claim every (id, _) in result { db.phone_calls.row(id)?.owner == shipper_id }

  if not (db.shippers.get(shipper_id) is some(saved) and looks_after(user, saved)) { return [] }
  reader = private_rows.read_as(shipper_id)
  rows = db.phone_calls.all_with_key(it => it.shipper, shipper_id).to_list()
  rows.filter_map(((id, stored)) => (id, try stored.read(reader)))
}

pub fn own_load(db: State, user: User, id: Str) -> Load {
  permit(user, :sell)
  saved = db.loads.get(id) else fail calls.not_found("That load has been removed.")
  _ = own_shipper(db, user, saved.shipper_id)
  saved
}

pub fn sale(db: State, user: User, trip_id: Str, action: Action) -> Sale {
  permit(user, action)
  db.sales.get(trip_id)
    else fail calls.invalid("That trip isn't sold. It may just have been released.")
}

pub fn own_sale(db: State, user: User, trip_id: Str) -> Sale {
  saved = sale(db, user, trip_id, :sell)
  _ = own_shipper(db, user, saved.shipper_id)
  saved
}

// A dispatcher may turn down a request for a release, and whoever could make it may take it back.
pub fn sale_to_keep(db: State, user: User, trip_id: Str) -> Sale {
  if may(user, :release) { sale(db, user, trip_id, :release) } else { own_sale(db, user, trip_id) }
}

// The managers stand in for a salesperson who can no longer make a shipper's calls.
pub fn is_to_call(user: User, saved: Shipper, accounts: members.Members) -> Bool {
  is_salesperson_of(user, saved)
    or (may(user, :manage)
      and not (accounts.get(saved.owner_id) is some(owner) and can_take_shippers(owner)))
}

// Whether a shipper can be handed to this person.
pub fn can_take_shippers(member: members.Member) -> Bool {
  role_may(roles.with_rank(member.role), :sell) and not member.disabled and not member.invited
}
