import calls { Edit, Seen }
import server/access_test { Customer }
import server/scenarios { anonymous }
import server/two_worlds
import ../share/towns { Town }
import ./account { joined, signed_in }
import ./corrections
import ./deals
import ./helpers/examples { home_from, listed_pair, memphis, tulsa }
import ./helpers/office { Office, dispatcher, open_office, salesperson }
import ./helpers/readings { deal_on }
import ./helpers/requests {
  add_load, add_shipper, add_trip, adding_trip, ask_for_release, correcting_pair, editing_trip,
  logging_call, pairing, release_trip, removing_trip, sign, unpairing,
}
import ./loads { ListedLoad }
import ./main { play }
import ./people { invited }
import ./sales
import ./sample

// Everyone with a role works on the same data, so this tests what each role is refused. It finds
// the exports by itself, including any that's added later.
test "each role is refused whatever isn't listed for it" with scenarios {
  set_time_limit(5m)
  access_test.run(play, set_up_office, [
    :shared("/*"),
    :untested("/_calls/sample/load"),  // It only works on an empty server. sample.tests has it.
  ])
}

// This plays a scene twice, changing only a secret, and fails if any route then sends an outsider
// something different.
test "only a manager can tell what someone's email address is" with scenarios {
  set_time_limit(5m)
  two_worlds.run(play, worlds => {
    (manager, office) = (signed_in("admin"), open_office())
    _ = worlds.secretly_either(
      owner: manager,
      outsiders: [copy office.sue, copy office.dee, anonymous()],
      () => manager.post_call(Server.people.invite("Ann", "ann@example.com", :salesperson)),
      () => manager.post_call(Server.people.invite("Ann", "amy@example.com", :salesperson)),
    )

    try_writes(office)
  })
}

test "another salesperson or a dispatcher can't tell what's in the note of a call" with scenarios {
  set_time_limit(5m)
  two_worlds.run(play, worlds => {
    office = open_office()
    _ = worlds.secretly_either(
      owner: office.sam,
      outsiders: [copy office.sue, copy office.dee],
      () => office.sam.post_call(logging_call(office.acme, :quoted, "They'd pay 900.")),
      () => office.sam.post_call(logging_call(office.acme, :quoted, "Their buyer is leaving.")),
    )

    try_writes(office)
  })
}

// The outsiders send the writes that `two_worlds` can't make up, since their inputs have to agree.
fn try_writes(office: Office) {
  (dee, sue, trip_id, load_id) = (office.dee, office.sue, office.memphis_trip, office.bolt_load)
  dee.send(adding_trip(tulsa(), 180, "40"))
  _ = dee.send(editing_trip(dee, office.tulsa_trip))
  dee.send(removing_trip(dee, office.tulsa_trip))

  dee.send(pairing("Nixa, MO", "Ozark, MO", 6))
  _ = dee.send(correcting_pair(listed_pair("Nixa, MO", "Ozark, MO", 6), 7))
  dee.send(unpairing(listed_pair("Nixa, MO", "Ozark, MO", 7)))

  sign(sue, trip_id, load_id)
  terms = deal_on(sue, trip_id).terms
  _ = sue.send(Server.deals.change_terms(trip_id, load_id, Edit.of(terms, terms)))
  ask_for_release(sue, trip_id, "Too cheap.")
  dee.send(Server.deals.keep(Seen.of(deal_on(dee, trip_id))))
  release_trip(dee, trip_id)

  id = add_load(sue, office.bolt, tulsa())
  _ = sue.send(Server.loads.change(id, Edit.of(tulsa(), memphis())))
  sue.send(Server.loads.remove(Seen.of(ListedLoad { id, lane: memphis() })))

  for outsider in [copy sue, copy dee] {
    expect outsider.send(Server.corrections.correct("Tulsa, OK", "Owasso, OK")) fails e
      and e.kind is :forbidden
    expect outsider.send(Server.sample.load()) fails e and e.kind is :forbidden
    expect outsider.send(Server.sales.offer(trip_id, office.acme_load)) fails e
      and e.kind is :forbidden
  }
}

const for_anyone =
  "/_calls/account/* /_calls/reset/* /_calls/deals/waiting_count /_calls/session /_calls/sign_out"

const for_looking = """
  {for_anyone} /_calls/prospects/* /_calls/history/* /_calls/places/* /_calls/trips/list
  /_calls/trips/one /_calls/shippers/list /_calls/shippers/one /_calls/shippers/to_call
  /_calls/loads/list /_calls/deals/list /_calls/phone_calls/list /_calls/sample/is_offered
  /_calls/nearby/list
  """
const for_salespeople = """
  {for_looking} /_calls/shippers/add /_calls/shippers/change /_calls/shippers/remove
  /_calls/loads/* /_calls/sales/* /_calls/deals/change_terms /_calls/deals/ask_release
  /_calls/deals/keep /_calls/phone_calls/log
  """

const for_dispatchers =
  "{for_looking} /_calls/trips/* /_calls/nearby/* /_calls/deals/release /_calls/deals/keep"

// This is called twice, on one server.
fn set_up_office(name: Str) -> Customer {
  (manager, dee, sam) = (signed_in("admin"), dispatcher("dee-{name}"), salesperson("sam-{name}"))
  (waiting, signed_out) = (joined(name), salesperson("old-{name}"))
  expect signed_out.post("/_calls/sign_out", "").status() == 204
  (leaver, leaver_id) = invited("left-{name}", :manager)
  manager.send(Server.people.set_disabled(leaver_id, true))
  trip_id = add_trip(dee, memphis(), 285, "{name}")
  spare_id = add_trip(dee, tulsa(), 180, "{name} spare")
  dee.send(removing_trip(dee, spare_id))
  _ = add_trip(dee, home_from("Denver, CO", :monday), 760, "{name}")
  suburb = Town.of("West {name}, AR") else panic("it's short")
  dee.send(pairing("Memphis, TN", suburb, 8))
  _ = dee.send(correcting_pair(listed_pair("Memphis, TN", suburb, 8), 9))
  dee.send(pairing("Marion, AR", suburb, 6))
  dee.send(unpairing(listed_pair("Marion, AR", suburb, 6)))
  dee.send(pairing("Memphis, TN", "Bartlet, TN", 11))
  _ = manager.send(
    Server.corrections.correct("Bartlet, TN", Town.of("{name}, TN") else panic("it's short"))
  )
  mills = add_shipper(sam, "{name} mills")
  _ = add_load(sam, mills, tulsa())
  sign(sam, trip_id, add_load(sam, mills, memphis()))
  sam.send(logging_call(mills, :spoke, "{name} called"))
  _ = add_shipper(sam, "{name} foods")

  Customer {
    people: [copy manager, copy dee, copy sam],
    refused: [
      (signed_out, "/_calls/account/me /_calls/trips/*"),
      (leaver, "/_calls/* except {for_anyone}"),
      (waiting, "/_calls/* except {for_anyone}"),
      (manager, "/_calls/deals/release"),
      (sam, "/_calls/* except {for_salespeople}"),
      (dee, "/_calls/* except {for_dispatchers}"),
    ],
  }
}
