// Proves what the queries keep from whom. Nothing calls this code.
import server/backend { Now, ServerZone, User }
import server/members { Members }
import server/private_rows { Private }
import ../share/towns { Town }
import ./access
import ./corrections
import ./dates
import ./deals
import ./history
import ./loads
import ./nearby
import ./phone_calls
import ./places
import ./prospects
import ./sales
import ./sample
import ./shippers
import ./state { PhoneCall, State }
import ./trips

// Every query that reads the office's data, with its arguments. Add a case for each new one.
pub type Query =
  | corrections_uses(town: Town)
  | deals_list
  | history_latest(before: Text)
  | history_of_trip(id: Text)
  | loads_list(shipper_id: Text)
  | nearby_list
  | phone_calls_list(shipper_id: Text)
  | places_in_use
  | prospects_list
  | sales_offer(trip_id: Text, load_id: Text)
  | sample_is_offered
  | shippers_list
  | shippers_one(id: Text)
  | shippers_to_call(accounts: Members)  // It gets those by a port, and passes them to calls_due.
  | trips_list
  | trips_one(id: Text)

fn ask(asked: Query, user: User, now: Now, zone: ServerZone, db: State) {
  match asked {
    :corrections_uses(town) => _ = corrections.uses(user, db, town)
    :deals_list => _ = deals.list(user, now, zone, db)
    :history_latest(before) => _ = history.latest(user, db, before)
    :history_of_trip(id) => _ = history.of_trip(user, db, id)
    :loads_list(shipper_id) => _ = loads.list(user, db, shipper_id)
    :nearby_list => _ = nearby.list(user, db)
    :phone_calls_list(shipper_id) => _ = phone_calls.list(user, db, shipper_id)
    :places_in_use => _ = places.in_use(user, db)
    :prospects_list => _ = prospects.list(user, now, zone, db)
    :sales_offer(trip_id, load_id) => _ = sales.offer(user, db, trip_id, load_id)
    :sample_is_offered => _ = sample.is_offered(user, db)
    :shippers_list => _ = shippers.list(user, now, zone, db)
    :shippers_one(id) => _ = shippers.one(user, now, zone, db, id)
    :shippers_to_call(accounts) =>
      _ = shippers.calls_due(db, accounts, user, dates.today(now, zone))
    :trips_list => _ = trips.list(user, now, zone, db)
    :trips_one(id) => _ = trips.one(user, now, zone, db, id)
  }
}

// Someone who is waiting for a role is refused, and the refusal is the same whatever is saved.
pub fn no_role_reads_nothing(
  asked: Query,
  user: User,
  now: Now,
  zone: ServerZone,
  db: State,
  other_db: State,
) -> ProofOnly<Bool> fails nothing {
  claim result

  reply = outcome(() => ask(asked, user, now, zone, db))
  other_reply = outcome(() => ask(asked, user, now, zone, other_db))
  count = deals.waiting_count(user, now, zone, db) catch _ { -1 }
  proof_only(
    access.has_role(user) or (reply is :refused(_) and identical(reply, other_reply) and count == 0)
  )
}

// What's in a call makes no difference to someone who asks for its shipper's calls, and doesn't
// work on that shipper. access.calls_to claims that no other shipper's list has the call.
pub fn calls_are_private(
  edit db: State,
  user: User,
  call_id: Str,
  take other: PhoneCall,
) -> ProofOnly<Bool> fails nothing {
  claim result

  stored = db.phone_calls.get(call_id) else return proof_only(true)
  before = outcome(() => phone_calls.list(user, db, stored.owner))
  db.phone_calls.put(call_id, Private(stored.owner, other))
  after = outcome(() => phone_calls.list(user, db, stored.owner))
  proof_only(access.works_on(db, user, stored.owner) or identical(before, after))
}

type Outcome<T, E> = replied(T) | refused(E)

fn outcome<T, E>(f: fn() -> T fails E) -> Outcome<T, E> {
  :replied(f() catch failure { return :refused(failure) })
}
