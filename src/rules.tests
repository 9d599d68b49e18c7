// These tests break each rule on purpose. The mutations never do, so nothing else would notice if a
// rule were weakened or removed.
import ./office { memphis, tulsa }

fn starting_state() -> State {
  var db = State {}
  db.trips.insert("memphis", Trip { lane: memphis(), miles: 285, truck: "12" })
  db.shippers.insert("acme", shipper_of("sam"))
  db.loads.insert("paper", Load { shipper_id: "acme", lane: memphis() })

  // Sam has sold one of two trips from Tulsa to carry Acme's milk. Its cream goes the same way.
  for truck in ["sold", "open"] {
    db.trips.insert(truck, Trip { lane: tulsa(), miles: 180, truck })
  }

  for id in ["milk", "cream"] {
    db.loads.insert(id, Load { shipper_id: "acme", lane: tulsa() })
  }

  db.sales.insert("sold", sale_of("milk"))
  db.shippers.insert("cask", shipper_of("sam", "Cask"))
  db.loads.insert("nuts", Load { shipper_id: "cask", lane: memphis() })
  db.history.insert(("sold", "1"), an_event())
  db.shippers.insert("idle", shipper_of("sam", "Idle"))
  db
}

fn sale_of(load_id: Str, rate: Rate = 500) -> Sale {
  terms = Terms { agreement: :contract, rate }
  Sale { load_id, shipper_id: "acme", seller_id: "sam", sold_at: Moment.epoch(), terms }
}

fn shipper_of(owner_id: Str, name: ShipperName = "Acme") -> Shipper {
  Shipper { name, contact: "", phone: "", owner_id }
}

// Returns the name of the rule that stops this person from making the edit, or "" if none does.
fn broken_by(user_id: Str, role: Role, make_edit: fn(edit State)) -> Text {
  broken_without_record(user_id, role, db => {
    for trip_id in ["sold", "open", "no such trip"] {
      db.history.insert((trip_id, "2"), an_event())
    }

    make_edit(edit db)
  })
}

fn an_event() -> Event {
  Event { at: Moment.epoch(), user_id: "sam", lane: tulsa(), shipper: "Acme", what: :kept }
}

fn broken_without_record(user_id: Str, role: Role, make_edit: fn(edit State)) -> Text {
  before = starting_state()
  var after = copy before, tx = saved_state.fake_tx(user_id, Moment.epoch(), role.rank())
  make_edit(edit after)
  saved_state.run_rules(before, after, edit tx)
  if tx.broken_rule is some(rule) { "{rule.text()}" } else { "" }
}

test "only a manager can set someone else's name" {
  expect broken_by("sam", :waiting, db => db.names.put("sam", "Sam")) == ""
  expect broken_by("max", :manager, db => db.names.put("sam", "Sam")) == ""
  expect broken_by("dee", :dispatcher, db => db.names.put("sam", "Sam")).contains("name")
}

test "only a dispatcher or a manager changes a trip" {
  role = each(Role.all)
  rule = if role is :dispatcher | :manager {
    ""
  } else {
    "only a dispatcher or a manager changes a trip"
  }

  trip = Trip { lane: tulsa(), miles: 180, truck: "7" }
  expect broken_by("pat", role, db => db.trips.put("new", trip)) == rule
  expect broken_by("pat", role, db => db.trips.remove("memphis")) == rule
}

test "only its salesperson or a manager changes a shipper" {
  rule = "only its salesperson or a manager changes a shipper"
  expect broken_by("sam", :salesperson, db => db.shippers.remove("idle")) == ""
  expect broken_by("max", :manager, db => db.shippers.put("acme", shipper_of("sue"))) == ""
  expect broken_by("sue", :salesperson, db => db.shippers.remove("idle")) == rule
  expect broken_by("sam", :dispatcher, db => db.shippers.remove("idle")) == rule

  // Sue can't take it, Sam can't give it away, and Sue can't add one in Sam's name.
  taker = each("sue", "sam")
  expect broken_by(taker, :salesperson, db => db.shippers.put("acme", shipper_of("sue"))) == rule
  sams = shipper_of("sam", "Bolt")
  expect broken_by("sue", :salesperson, db => db.shippers.put("bolt", sams)) == rule
}

test "only its shipper's salesperson or a manager changes a load" {
  rule = "only its shipper's salesperson or a manager changes a load"
  key = each("paper", "new")
  load = Load { shipper_id: "acme", lane: tulsa() }
  expect broken_by("sam", :salesperson, db => db.loads.put(key, load)) == ""
  expect broken_by("max", :manager, db => db.loads.put(key, load)) == ""
  expect broken_by("sue", :salesperson, db => db.loads.put(key, load)) == rule
  expect broken_by("dee", :dispatcher, db => db.loads.remove("paper")) == rule
  stray = Load { ..load, shipper_id: "nobody" }
  expect broken_by("max", :manager, db => db.loads.put(key, stray)) == rule
}

test "only its shipper's salesperson or a manager sets a deal's terms" {
  rule = "only its shipper's salesperson or a manager sets a deal's terms"
  (trip_id, sale) = each(("open", sale_of("cream")), ("sold", sale_of("milk", rate: 1)))
  expect broken_by("sam", :salesperson, db => db.sales.put(trip_id, sale)) == ""
  expect broken_by("sue", :salesperson, db => db.sales.put(trip_id, sale)) == rule
  expect broken_by("dee", :dispatcher, db => db.sales.put(trip_id, sale)) == rule
}

test "nobody sells a trip that's already sold" {
  second = each(sale_of("cream"), Sale { ..sale_of("milk"), seller_id: "max" })
  expect broken_by("max", :manager, db => db.sales.put("sold", second))
    == "nobody sells a trip that's already sold"
}

test "only a dispatcher releases a sold trip" {
  role = each(Role.all)
  rule = if role is :dispatcher { "" } else { "only a dispatcher releases a sold trip" }
  expect broken_by("sam", role, db => db.sales.remove("sold")) == rule
}

test "a trip is only sold to a load that matches it" {
  (trip_id, sale) = each(
    ("open", sale_of("paper")),
    ("open", sale_of("no such load")),
    ("no such trip", sale_of("cream")),
    ("open", Sale { ..sale_of("cream"), shipper_id: "idle" }),
  )
  expect broken_by("max", :manager, db => db.sales.put(trip_id, sale))
    == "a trip is only sold to a load that matches it"
}

test "no load is sold onto two trips" {
  expect broken_by("max", :manager, db => db.sales.put("open", sale_of("milk")))
    == "no load is sold onto two trips"
}

test "a sale keeps its trip, its load and its shipper" {
  longer = Trip { lane: tulsa(), miles: 190, truck: "another" }
  expect broken_by("max", :manager, db => db.trips.put("sold", longer)) == ""

  moved = Trip { ..longer, lane: memphis() }
  expect broken_by("max", :manager, db => db.trips.put("sold", moved)).contains("a sold trip")
  expect broken_by("max", :manager, db => db.trips.remove("sold")).contains("a sold trip")

  other = Load { shipper_id: "acme", lane: memphis() }
  expect broken_by("max", :manager, db => db.loads.put("milk", other)).contains("a sold load")
  expect broken_by("max", :manager, db => db.loads.remove("milk")).contains("a sold load")
  expect broken_by("max", :manager, db => db.shippers.remove("acme")).contains("a shipper that has")
}

test "only its shipper's salesperson or a manager asks for a release" {
  rule = "only its shipper's salesperson or a manager asks for a release"
  asked = Sale { ..sale_of("milk"), release_request: "They've closed." }
  expect broken_by("sam", :salesperson, db => db.sales.put("sold", asked)) == ""
  expect broken_by("pat", each(:salesperson, :dispatcher), db => db.sales.put("sold", asked))
    == rule
}

test "every change to a deal is in the history" {
  rule = "every change to a deal is in the history"
  expect broken_without_record("dee", :dispatcher, db => db.sales.remove("sold")) == rule
  expect broken_without_record("max", :manager, db => db.sales.put("open", sale_of("cream")))
    == rule
}

test "the history is never edited" {
  rule = "the history is never edited"
  blamed = Event { ..an_event(), user_id: "sue" }
  expect broken_by("max", :manager, db => db.history.put(("sold", "1"), blamed)) == rule
  expect broken_by("max", :manager, db => db.history.remove(("sold", "1"))) == rule
}

test "only its shipper's salesperson or a manager logs a call" {
  rule = "only its shipper's salesperson or a manager logs a call"
  call =
    Private("acme", PhoneCall { at: Moment.epoch(), user_id: "sam", outcome: :spoke, note: "" })
  expect broken_by("sam", :salesperson, db => db.phone_calls.put("1", call)) == ""
  expect broken_by("pat", each(:salesperson, :dispatcher), db => db.phone_calls.put("1", call))
    == rule
}

test "a shipper's loads and calls go when it does" {
  expect broken_by("max", :manager, db => db.shippers.remove("cask"))
    == "a shipper's loads and calls go when it does"
}
