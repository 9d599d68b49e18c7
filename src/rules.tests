// These tests break each rule on purpose. The mutations never do, so nothing else would notice if a
// rule were weakened or removed.
import ./helpers/examples { memphis, tulsa }

fn starting_state() -> State {
  var db = State {}

  // An earlier release let two people be called Dee.
  for (id, name) in [("sam", "Sam"), ("sue", "Sue"), ("dee", "Dee"), ("twin", "Dee")] {
    db.names.insert(id, name)
  }

  db.trips.insert("memphis", Trip { lane: memphis(), miles: 285, truck: "12" })
  db.shippers.insert("acme", shipper_of("sam"))
  db.loads.insert("paper", Load { shipper_id: "acme", lane: memphis() })

  // Sam has sold one of two trips from Tulsa to carry Acme's milk. Its cream goes the same way.
  for truck in ["sold", "open"] {
    db.trips.insert(truck, Trip { lane: tulsa(), miles: 180, truck })
  }

  for id in ["milk", "cream"] {
    db.loads.insert(id, Load { shipper_id: "acme", lane: tulsa() })
  }

  db.sales.insert("sold", sale_of("milk"))
  db.shippers.insert("cask", shipper_of("sam", "Cask"))
  db.loads.insert("nuts", Load { shipper_id: "cask", lane: memphis() })
  db.history.insert(("sold", "1"), line_by("sam", :sold(contract(500))))
  db.shippers.insert("idle", shipper_of("sam", "Idle"))
  db.shippers.insert("dray", shipper_of("sam", "Dray"))
  db.phone_calls.insert("logged", call_to("dray"))
  db.nearby.insert(paired("Nixa, MO", "Springfield, MO"), 12)
  db
}

fn paired(one: Town, other: Town) -> TownPair { pair_of(one, other) else panic("they differ") }

fn call_to(shipper_id: Str, note: Note = "") -> Private<PhoneCall> {
  Private(shipper_id, PhoneCall { at: Moment.epoch(), user_id: "sam", outcome: :spoke, note })
}

fn contract(rate: Rate) -> Terms { Terms { agreement: :contract, rate } }

fn sale_of(load_id: Str, rate: Rate = 500, seller_id: Str = "sam") -> Sale {
  Sale { load_id, shipper_id: "acme", seller_id, sold_at: Moment.epoch(), terms: contract(rate) }
}

fn shipper_of(owner_id: Str, name: ShipperName = "Acme") -> Shipper {
  Shipper { name, contact: "", phone: "", owner_id }
}

// Returns the name of the rule that stops this person from making the edit, or "" if none does.
// A change to a deal gets the line in the history that it should have.
fn broken_by(user_id: Str, role: Role, make_edit: fn(edit State)) -> Text {
  broken_without_record(user_id, role, db => {
    before = copy db
    make_edit(edit db)
    for trip_id in ["sold", "open", "no such trip"] {
      (old_sale, new_sale) = (before.sales.get(trip_id), db.sales.get(trip_id))
      if old_sale == new_sale { continue }
      shipper = db.shipper_name(new_sale?.shipper_id else "acme")
      line = line_by(user_id, happening(old_sale, new_sale))
      route = db.loads.get(new_sale?.load_id else "milk")?.lane.route
      load_route = if route == line.lane.route { none } else { route }
      db.history.insert((trip_id, "2"), Event { ..line, shipper, load_route })
    }
  })
}

fn happening(old_sale: Sale?, new_sale: Sale?) -> Happening {
  sale = new_sale else return :released
  was = old_sale else return :sold(sale.terms)
  if sale.terms != was.terms { return :terms_changed(sale.terms) }
  if sale.release_request is some(reason) { :release_asked(reason) } else { :kept }
}

fn line_by(user_id: Str, what: Happening) -> Event {
  Event { at: Moment.epoch(), user_id, lane: tulsa(), shipper: "Acme", what }
}

fn broken_without_record(user_id: Str, role: Role, make_edit: fn(edit State)) -> Text {
  broken_from(starting_state(), user_id, role, make_edit)
}

fn broken_from(before: State, user_id: Str, role: Role, make_edit: fn(edit State)) -> Text {
  var after = copy before, tx = saved_state.fake_tx(user_id, Moment.epoch(), role.rank())
  make_edit(edit after)
  saved_state.run_rules(before, after, edit tx)
  if tx.broken_rule is some(rule) { "{rule.text()}" } else { "" }
}

test "only a manager changes a name" {
  role = each(Role.all)
  rule = if role is :manager { "" } else { "only a manager changes a name" }
  expect broken_by("sam", role, db => db.names.put(each("sam", "sue", "new"), "Samuel")) == rule
  expect broken_by("sam", role, db => db.names.remove("sam")) == rule
}

test "nobody is given another account's name, though anyone may join with one" {
  rule = "nobody is given another account's name"
  expect broken_by("sam", :manager, db => db.names.put(each("sam", "new"), " sue. ")) == rule
  expect broken_by("sam", :manager, db => db.names.put("twin", "DEE")) == rule
  expect broken_by("sam", :manager, db => db.names.put("twin", "Dee Ortiz")) == ""
  expect broken_by("sam", :manager, db => db.names.put("sue", "SUE")) == ""
  expect broken_by("new", each(:waiting, :manager), db => db.names.put("new", "Sue")) == ""
}

test "only a dispatcher or a manager changes a trip" {
  role = each(Role.all)
  rule = if role is :dispatcher | :manager {
    ""
  } else {
    "only a dispatcher or a manager changes a trip"
  }

  trip = Trip { lane: tulsa(), miles: 180, truck: "7" }
  expect broken_by("pat", role, db => db.trips.put("new", trip)) == rule
  expect broken_by("pat", role, db => db.trips.remove("memphis")) == rule
}

test "only a dispatcher or a manager changes the nearby towns" {
  role = each(Role.all)
  rule = if role is :dispatcher | :manager {
    ""
  } else {
    "only a dispatcher or a manager changes the nearby towns"
  }

  (listed, new) = (paired("Nixa, MO", "Springfield, MO"), paired("Nixa, MO", "Ozark, MO"))
  expect broken_by("pat", role, db => db.nearby.put(each(listed, new), 6)) == rule
  expect broken_by("pat", role, db => db.nearby.remove(listed)) == rule
}

test "only its salesperson or a manager changes a shipper" {
  rule = "only its salesperson or a manager changes a shipper"
  expect broken_by("sam", :salesperson, db => db.shippers.remove("idle")) == ""
  expect broken_by("max", :manager, db => db.shippers.put("acme", shipper_of("sue"))) == ""
  expect broken_by("sue", :salesperson, db => db.shippers.remove("idle")) == rule
  expect broken_by("sam", :dispatcher, db => db.shippers.remove("idle")) == rule

  // Sue can't take it, Sam can't give it away, and Sue can't add one in Sam's name.
  taker = each("sue", "sam")
  expect broken_by(taker, :salesperson, db => db.shippers.put("acme", shipper_of("sue"))) == rule
  sams = shipper_of("sam", "Bolt")
  expect broken_by("sue", :salesperson, db => db.shippers.put("bolt", sams)) == rule
}

test "only its shipper's salesperson or a manager changes a load" {
  rule = "only its shipper's salesperson or a manager changes a load"
  key = each("paper", "new")
  load = Load { shipper_id: "acme", lane: tulsa() }
  expect broken_by("sam", :salesperson, db => db.loads.put(key, load)) == ""
  expect broken_by("max", :manager, db => db.loads.put(key, load)) == ""
  expect broken_by("sue", :salesperson, db => db.loads.put(key, load)) == rule
  expect broken_by("dee", :dispatcher, db => db.loads.remove("paper")) == rule
  stray = Load { ..load, shipper_id: "nobody" }
  expect broken_by("max", :manager, db => db.loads.put(key, stray)) == rule
}

test "only its shipper's salesperson or a manager sets a deal's terms" {
  rule = "only its shipper's salesperson or a manager sets a deal's terms"
  (user_id, role, broken) = each(
    ("sam", Role.salesperson, ""),
    ("sue", Role.salesperson, rule),
    ("dee", Role.dispatcher, rule),
  )
  (trip_id, sale) =
    each(("open", sale_of("cream", seller_id: user_id)), ("sold", sale_of("milk", rate: 1)))
  expect broken_by(user_id, role, db => db.sales.put(trip_id, sale)) == broken
}

test "nobody sells a trip that's already sold" {
  second = each(sale_of("cream"), Sale { ..sale_of("milk"), seller_id: "max" })
  expect broken_by("max", :manager, db => db.sales.put("sold", second))
    == "nobody sells a trip that's already sold"
}

test "only a dispatcher releases a sold trip" {
  role = each(Role.all)
  rule = if role is :dispatcher { "" } else { "only a dispatcher releases a sold trip" }
  expect broken_by("sam", role, db => db.sales.remove("sold")) == rule
}

test "a sold trip never passes to another name" {
  rule = "a sold trip never passes to another name"
  (role, zenith) = (each(Role.salesperson, :manager), shipper_of("sam", "Zenith"))
  expect broken_by("sam", role, db => db.shippers.put("acme", zenith)) == rule
  expect broken_by("sam", role, db => db.shippers.put("acme", shipper_of("sam", "A C M E."))) == ""
  expect broken_by("sam", role, db => db.shippers.put("cask", zenith)) == ""

  moved = Sale { ..sale_of("milk"), shipper_id: "cask" }
  expect broken_by("sam", role, db => db.sales.put("sold", moved)) == rule
}

test "a trip is only sold to a load that matches it" {
  sale = each(sale_of("paper"), Sale { ..sale_of("cream"), shipper_id: "idle" })
  expect broken_by("sam", :manager, db => db.sales.put("open", sale))
    == "a trip is only sold to a load that matches it"
}

// Sam's sold load goes to Nixa, 12 miles from where its trip ends. A dispatcher then makes the
// edit.
fn broken_near_nixa(make_edit: fn(edit State)) -> Text {
  var before = starting_state()
  to_nixa = Lane { ..tulsa(), route: Route { from: "Tulsa, OK", to: "Nixa, MO" } }
  before.loads.put("milk", Load { shipper_id: "acme", lane: to_nixa })
  before.trips.put("sold", Trip { lane: tulsa(), miles: 100, truck: "sold" })
  broken_from(before, "dee", :dispatcher, make_edit)
}

test "a line about a load from nearby towns has the load's route too" {
  to_nixa = Route { from: "Tulsa, OK", to: "Nixa, MO" }
  load_route = each<Route?>(to_nixa, tulsa().route, none)
  broken = broken_near_nixa(db => {
    db.sales.remove("sold")
    db.history.insert(("sold", "2"), Event { ..line_by("dee", :released), load_route })
  })

  expect broken == if load_route == to_nixa { "" } else { untrue }
}

test "no change of miles, pairs or spellings undoes a match" {
  (rule, pair) =
    ("no change of miles, pairs or spellings undoes a match", paired("Nixa, MO", "Springfield, MO"))
  expect broken_near_nixa(db => db.nearby.remove(pair)) == rule
  expect broken_near_nixa(db => db.nearby.put(pair, 100)) == rule
  expect broken_near_nixa(db => db.nearby.put(pair, 99)) == ""
  trip = Trip { lane: tulsa(), miles: 12, truck: "sold" }
  expect broken_near_nixa(db => db.trips.put("sold", trip)) == rule
  expect broken_near_nixa(db => db.trips.put("sold", Trip { ..trip, miles: 13 })) == ""
}

// No line can give the routes of such a deal, so the rule on the history is the first to object.
test "a trip or a load that doesn't exist isn't sold" {
  (trip_id, sale) = each(("no such trip", sale_of("cream")), ("open", sale_of("no such load")))
  expect broken_by("sam", :manager, db => db.sales.put(trip_id, sale)) == untrue

  before = starting_state()
  var after = copy before
  after.sales.put(trip_id, sale)
  expect not sales_match(before, after)
}

test "a new sale says who made it and when" {
  rule = "a new sale says who made it and when"
  sale = sale_of("cream", seller_id: "max")
  expect broken_by("max", :manager, db => db.sales.put("open", sale)) == ""
  expect broken_by("sam", :salesperson, db => db.sales.put("open", sale)) == rule
  misdated = Sale { ..sale, sold_at: Moment.epoch() + 1s }
  expect broken_by("max", :manager, db => db.sales.put("open", misdated)) == rule
}

test "no load is sold onto two trips" {
  expect broken_by("sam", :manager, db => db.sales.put("open", sale_of("milk")))
    == "no load is sold onto two trips"
}

test "a sale keeps its trip, its load and its shipper" {
  longer = Trip { lane: tulsa(), miles: 190, truck: "sold" }
  expect broken_by("max", :manager, db => db.trips.put("sold", longer)) == ""

  moved = Trip { ..longer, lane: memphis() }
  expect broken_by("max", :manager, db => db.trips.put("sold", moved)).contains("a sold trip")
  expect broken_by("max", :manager, db => db.trips.remove("sold")).contains("a sold trip")

  other = Load { shipper_id: "acme", lane: memphis() }
  expect broken_by("max", :manager, db => db.loads.put("milk", other)).contains("a sold load")
  expect broken_by("max", :manager, db => db.loads.remove("milk")).contains("a sold load")
  expect broken_by("max", :manager, db => db.shippers.remove("acme")).contains("a shipper that has")
}

// Gives these trips and loads from Tulsa another town to start in.
fn start_in(edit db: State, town: Town, ids: [Text] = ["sold", "open", "milk", "cream"]) {
  for id in ids {
    _ = db.trips.update(id, trip => { trip.lane.route.from = town })
    _ = db.loads.update(id, load => { load.lane.route.from = town })
  }
}

test "only a manager respells a sold trip's or a sold load's towns" {
  rule = "only a manager respells a sold trip's or a sold load's towns"
  expect broken_by("max", :manager, db => start_in(edit db, "TULSA, OK")) == ""
  expect broken_by("dee", :dispatcher, db => start_in(edit db, "TULSA, OK", ["sold"])) == rule
  expect broken_by("sam", :salesperson, db => start_in(edit db, "TULSA, OK", ["milk"])) == rule
}

test "a deal isn't moved to another town, even with its trip and its load together" {
  expect broken_by("max", :manager, db => start_in(edit db, "Owasso, OK"))
    == "a sold trip isn't moved or removed"
}

test "a respelling takes in a deal's trip and its load alike" {
  expect broken_by("max", :manager, db => start_in(edit db, "TULSA, OK", [each("sold", "milk")]))
    == "no change of miles, pairs or spellings undoes a match"
}

test "a respelling doesn't hide another change to a sold trip or load" {
  respelled = Route { ..tulsa().route, from: "TULSA, OK" }
  lane = each(
    Lane { ..tulsa(), route: respelled, weekday: :friday },
    Lane { ..tulsa(), route: respelled, trailer: :tanker },
    Lane { ..tulsa(), route: Route { ..respelled, to: "Nixa, MO" } },
    Lane { ..tulsa(), route: respelled.reversed() },
  )
  (trip, load) = (Trip { lane, miles: 180, truck: "sold" }, Load { shipper_id: "acme", lane })
  expect broken_by("max", :manager, db => db.trips.put("sold", trip)).contains("a sold trip isn't")
  expect broken_by("max", :manager, db => db.loads.put("milk", load)).contains("a sold load isn't")

  given_away = Load { shipper_id: "cask", lane: tulsa() }
  expect broken_by("max", :manager, db => db.loads.put("milk", given_away))
    .contains("a sold load isn't")
}

test "only its shipper's salesperson or a manager asks for a release" {
  rule = "only its shipper's salesperson or a manager asks for a release"
  asked = Sale { ..sale_of("milk"), release_request: "They've closed." }
  expect broken_by("sam", :salesperson, db => db.sales.put("sold", asked)) == ""
  expect broken_by("pat", each(:salesperson, :dispatcher), db => db.sales.put("sold", asked))
    == rule
}

test "every change to a deal is in the history" {
  rule = "every change to a deal is in the history"
  expect broken_without_record("dee", :dispatcher, db => db.sales.remove("sold")) == rule
  expect broken_without_record("sam", :manager, db => db.sales.put("open", sale_of("cream")))
    == rule

  twice = broken_by("dee", :dispatcher, db => {
    db.sales.remove("sold")
    db.history.insert(("sold", "3"), line_by("dee", :released))
  })

  expect twice == rule
}

const untrue = "a new line of the history says what happened"

// Sam gives a trip this sale, and adds this line.
fn broken_with_line(trip_id: Str, sale: Sale, line: Event) -> Text {
  broken_without_record("sam", :salesperson, db => {
    db.sales.put(trip_id, sale)
    db.history.insert((trip_id, "2"), line)
  })
}

test "a line has the person, the time, the lane and the shipper of its change" {
  line = line_by("sam", :sold(contract(500)))
  expect broken_with_line("open", sale_of("cream"), line) == ""

  wrong = each(
    Event { ..line, user_id: "sue" },
    Event { ..line, at: line.at + 1s },
    Event { ..line, lane: memphis() },
    Event { ..line, shipper: "Cask" },
    Event { ..line, load_route: memphis().route },
  )
  expect broken_with_line("open", sale_of("cream"), wrong) == untrue
}

test "a line says what kind of change it was, and with what terms or reason" {
  asked = Sale { ..sale_of("milk"), release_request: "Closed." }
  (trip_id, sale, truth) = each<(Text, Sale, Happening?)>(
    ("open", sale_of("cream"), :sold(contract(500))),
    ("sold", sale_of("milk", rate: 1), :terms_changed(contract(1))),
    ("sold", asked, :release_asked("Closed.")),
    ("sold", sale_of("milk"), none),                       // Nothing has happened.
    ("sold", Sale { ..asked, terms: contract(1) }, none),  // One line can't tell both changes.
    ("open", Sale { ..asked, load_id: "cream" }, none),
  )
  what = each(
    Happening.sold(contract(500)),
    :sold(contract(1)),
    :terms_changed(contract(500)),
    :terms_changed(contract(1)),
    :truck_changed("sold", "sold"),
    :release_asked("Closed."),
    :release_asked("Slow to pay."),
    :kept,
    :released,
  )
  expect broken_with_line(trip_id, sale, line_by("sam", what))
    == if truth == what { "" } else { untrue }
}

test "a release isn't passed off as something else, and no deal is made up" {
  disguised = broken_without_record("dee", :dispatcher, db => {
    db.sales.remove("sold")
    db.history.insert(("sold", "2"), line_by("dee", :kept))
  })

  expect disguised == untrue
  line = line_by("dee", each(:released, :sold(contract(500))))
  expect broken_without_record("dee", :dispatcher, db => db.history.insert(("open", "2"), line))
    == untrue
}

// Puts truck 99 on a trip from Tulsa, and adds these lines to its history.
fn swap_truck(edit db: State, trip_id: Str, lines: [Happening]) {
  db.trips.put(trip_id, Trip { lane: tulsa(), miles: 180, truck: "99" })
  for at, what in lines {
    db.history.insert((trip_id, "{at + 2}"), line_by("pat", what))
  }
}

const true_swap = Happening.truck_changed("sold", "99")

test "only a dispatcher changes a sold trip's truck" {
  rule = "only a dispatcher changes a sold trip's truck"
  role = each(Role.all)
  expect broken_without_record("pat", role, db => swap_truck(edit db, "sold", [true_swap]))
    == if role is :dispatcher { "" } else { rule }
  expect broken_without_record("pat", :manager, db => swap_truck(edit db, "open", [])) == ""

  while_selling = broken_by("pat", :manager, db => {
    db.sales.put("open", sale_of("cream", seller_id: "pat"))
    swap_truck(edit db, "open", [])
  })

  expect while_selling == rule
}

test "a change of a sold trip's truck has one line, with both trucks, and nothing else has one" {
  rule = "every change of a sold trip's truck is in the history"
  (trip_id, lines, broken) = each<(Text, List<Happening>, Text)>(
    ("sold", [], rule),
    ("sold", [true_swap, true_swap], rule),
    ("sold", [:truck_changed("7", "99")], untrue),
    ("sold", [:truck_changed("sold", "7")], untrue),
    ("sold", [:kept], untrue),
    ("open", [:truck_changed("open", "99")], untrue),
  )
  expect broken_without_record("pat", :dispatcher, db => swap_truck(edit db, trip_id, lines))
    == broken
}

test "a change of truck and a release can't hide behind each other's line" {
  line = each(true_swap, :released)
  both = broken_without_record("pat", :dispatcher, db => {
    db.sales.remove("sold")
    swap_truck(edit db, "sold", [line])
  })

  expect both == untrue
}

test "the history is never edited" {
  rule = "the history is never edited"
  blamed = line_by("sue", :sold(contract(500)))
  expect broken_by("max", :manager, db => db.history.put(("sold", "1"), blamed)) == rule
  expect broken_by("max", :manager, db => db.history.remove(("sold", "1"))) == rule
}

test "only its shipper's salesperson or a manager logs a call" {
  rule = "only its shipper's salesperson or a manager logs a call"
  call = call_to("acme")
  expect broken_by("sam", :salesperson, db => db.phone_calls.put("1", call)) == ""
  expect broken_by("pat", each(:salesperson, :dispatcher), db => db.phone_calls.put("1", call))
    == rule
}

test "a call is never edited, and only goes with its shipper" {
  rule = "a call is never edited, and only goes with its shipper"
  role = each(Role.salesperson, :manager)
  edited = each(call_to("dray", note: "They never said no."), call_to("acme"))
  expect broken_by("sam", role, db => db.phone_calls.put("logged", edited)) == rule
  expect broken_by("sam", role, db => db.phone_calls.remove("logged")) == rule

  together = broken_by("sam", role, db => {
    db.phone_calls.remove("logged")
    db.shippers.remove("dray")
  })

  expect together == ""
}

test "a shipper's loads and calls go when it does" {
  expect broken_by("max", :manager, db => db.shippers.remove(each("cask", "dray")))
    == "a shipper's loads and calls go when it does"
}

test "a town is saved in one spelling" {
  rule = "a town is saved in one spelling"
  (route, broken) = each(
    (Route { from: "Tulsa, OK", to: "Joplin, MO" }, ""),
    (Route { from: "tulsa ok", to: "Joplin, MO" }, rule),
    (Route { from: "Joplin, MO", to: "Springfield MO" }, rule),
    (Route { from: "nixa mo", to: "Joplin, MO" }, rule),               // Only a pair has Nixa.
    (Route { from: "St. Joseph, MO", to: "Saint Joseph, MO" }, rule),  // Both are new.
  )

  lane = Lane { ..memphis(), route }
  (trip, load) = (Trip { lane, miles: 90, truck: "12" }, Load { shipper_id: "acme", lane })
  expect broken_by("max", :manager, db => db.trips.put("memphis", trip)) == broken
  expect broken_by("max", :manager, db => db.loads.put(each("paper", "new"), load)) == broken
  expect broken_by("max", :manager, db => db.nearby.put(paired(route.from, route.to), 9)) == broken
}

test "a truck isn't given two trips on one day" {
  twin = Trip { lane: tulsa(), miles: 90, truck: "#Open" }
  expect broken_by("max", :manager, db => db.trips.put(each("memphis", "new"), twin))
    == "a truck isn't given two trips on one day"
}

test "a shipper isn't given another's name" {
  twin = shipper_of("sam", "A.C.M.E.")
  expect broken_by("max", :manager, db => db.shippers.put(each("idle", "new"), twin))
    == "a shipper isn't given another's name"
}

test "a new town has a name and a real state" {
  rule = "a new town has a name and a real state"
  route =
    each(Route { from: "Santa, FE", to: "Tulsa, OK" }, Route { from: "Tulsa, OK", to: "-, MO" })
  lane = Lane { ..memphis(), route }
  (trip, load) = (Trip { lane, miles: 90, truck: "12" }, Load { shipper_id: "acme", lane })
  expect broken_by("max", :manager, db => db.trips.put("memphis", trip)) == rule
  expect broken_by("max", :manager, db => db.loads.put(each("paper", "new"), load)) == rule
  expect broken_by("max", :manager, db => db.nearby.put(paired(route.from, route.to), 9)) == rule
}

test "a town in no real state, from an earlier release, is corrected or stays beside one that is" {
  var before = starting_state()
  lane = Lane { ..memphis(), route: Route { from: "Santa, FE", to: "Springfield, MO" } }
  for at in 0..3_000 {
    before.loads.insert("{at}", Load { shipper_id: "acme", lane })
  }

  (town, name) =
    each<(Town, Town)>(("Santa, FE", "Santa Fe, NM"), ("Springfield, MO", "SpringField, MO"))
  expect broken_from(before, "max", :manager, db => db.rename_town(town, name)) == ""
}
