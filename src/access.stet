// Who may see and do what. Queries and mutations ask these functions, and don't test the user
// themselves.
import calls
import server/backend { User }
import ./roles
import ./roles { Role }
import ./state { State, Trip }

pub table Action | refusal: Str {
  look           | "You've joined. Now ask a manager to give you a role."
  plan_trips     | "Only a dispatcher or a manager can change the trips."
  manage         | "Only a manager can do that."
}

// The first row that matches wins.
table role_may(role: Role, action: Action) -> Bool {
  :waiting                | _           => false
  _                       | :look       => true
  :dispatcher or :manager | :plan_trips => true
  :manager                | :manage     => true
  _                       | _           => false
}

pub fn may(user: User, action: Action) -> Bool { role_may(roles.with_rank(user.role), action) }

pub fn permit(user: User, action: Action) {
  if not may(user, action) { fail calls.forbidden(action.refusal) }
}

pub fn trip(db: State, user: User, id: Str, action: Action) -> Trip {
  permit(user, action)
  db.trips.get(id) else fail calls.not_found("That trip has been removed.")
}
