// Runs generated days at the office against the server, and against the model in model.tests. After
// each step, every figure on the prospect list, the trips and the deals has to agree.
import calls { Edit, ExportCall, Seen }
import random
import server/scenarios { TestClient, kill, start, wait }
import ../share/lanes { Haul, Lane }
import ../share/statuses { Outcome }
import ../share/towns { Town }
import ./account { signed_in }
import ./corrections
import ./deals
import ./helpers/examples { SomeLane, listed_pair }
import ./helpers/office { dispatcher }
import ./helpers/readings { newest_load, pairs_for }
import ./helpers/requests {
  add_shipper, adding_load, adding_trip, correcting_pair, correcting_town, editing_trip,
  logging_call, pairing, releasing, removing_trip, renaming_shipper, unpairing,
}
import ./history
import ./loads { ListedLoad }
import ./main { play }
import ./model {
  Model, ModelLoad, ModelPair, ModelSale, ModelShipper, ModelSwap, ModelTrip, Person,
}
import ./outlooks { Outlook }
import ./people { invited }
import ./phone_calls
import ./places
import ./prospects { Prospect, Totals }
import ./ranking { Position }
import ./sales { Terms }
import ./shippers { Details }
import ./state { Miles, PairMiles, Rate, ShipperName, Truck }
import ./trips { ListedTrip, Plan }

type Kind =
  | add_trip
  | change_trip
  | change_truck
  | remove_trip
  | change_miles
  | set_pair
  | remove_pair
  | correct_town
  | add_load
  | change_load
  | remove_load
  | sell_any
  | sell_match
  | change_rate
  | release
  | say_no
  | say_maybe
  | no_answer
  | hand_over
  | rename_shipper
  | replace_shipper
  | wait_days
  | restart

// Each kind uses the fields that it needs. A pick counts round and round the rows that there are.
// If `who` is none, the step is taken by the person whose job it is.
data Step { kind: Kind, who: Person?, pick: u8, other_pick: u8, lane: SomeLane, miles: Miles }

type Steps = List<Step> where it.size <= 12
type SomeTrips = List<(SomeLane, Miles)> where 1 <= it.size <= 4
type PairCount = Int where 0 <= it <= 4
type SomeLoads = List<(SomeLane, u8)> where 1 <= it.size <= 6

test "the server agrees with the model after every step" (
  some_trips: SomeTrips,
  some_loads: SomeLoads,
  pairs: PairCount,
  steps: Steps,
) with scenarios {
  set_time_limit(5m)
  play(() => run(some_trips, some_loads, pairs, steps))
}

// Generated lists are short and lean toward 0, so they seldom have several rivals and recent sales.
test "the server agrees with the model through a long and busy month" (seed: u32) with scenarios {
  set_time_limit(5m)
  var dice = random.new(seed)
  kinds = Kind.all.map(kind => kind) + [
    Kind.sell_match,
    :sell_match,
    :sell_match,
    :add_load,
    :add_load,
    :add_trip,
    :add_trip,
    :say_maybe,
    :set_pair,
    :correct_town,
  ]
  lengths: List<Miles> = [50, 100, 100, 250, 400]  // with ties, and some that a pair would use up
  var some_trips = List<(SomeLane, Miles)>()
  var some_loads = List<(SomeLane, u8)>()
  var steps = List<Step>()
  for _ in 0..7 {
    some_trips.push((one_of(edit dice, SomeLane.all), one_of(edit dice, lengths)))
  }

  for _ in 0..10 {
    some_loads.push((one_of(edit dice, SomeLane.all), u8(dice.below(256))))
  }

  for _ in 0..60 {
    steps.push(Step {
      kind: one_of(edit dice, kinds),
      who: if dice.below(3) == 0 { one_of(edit dice, Person.all) } else { none },
      pick: u8(dice.below(256)),
      other_pick: u8(dice.below(256)),
      lane: one_of(edit dice, SomeLane.all),
      miles: one_of(edit dice, lengths),
    })
  }

  play(() => run(some_trips, some_loads, 3, steps))
}

fn one_of<T: Copy>(edit dice: random.Rng, choices: [T]) -> T { choices[dice.below(choices.size)] }

// The last is a slip, which would let a load go the wrong way.
const some_pairs: List<(Town, Town)> = [
  ("Memphis, TN", "West Memphis, AR"),
  ("Springfield, MO", "Nixa, MO"),
  ("Southaven, MS", "Memphis, TN"),
  ("Memphis, TN", "Springfield, MO"),
]

const pair_lengths: List<PairMiles> = [9, 50, 50, 20, 100, 150]

// What's typed as a town's right name, and how that's tidied if it's a real town.
const right_names: List<(Town, Town?)> = [
  ("memphis tn", "Memphis, TN"),
  ("West memphis, AR", "West memphis, AR"),
  ("SpringField MO", "SpringField, MO"),
  ("MemPhis, TN", "MemPhis, TN"),
  ("SOUTHAVEN MS", "Southaven, MS"),
  ("NiXa, MO", "NiXa, MO"),
  ("marion ar", "Marion, AR"),
  ("Marion, RA", none),
]

// `clients` and `seller_ids` are in the order of Person's cases.
data Run {
  clients: List<TestClient>,
  seller_ids: List<Text>,
  model: Model = Model {},
  trucks: Int = 0,
}

fn run(
  some_trips: [(SomeLane, Miles)],
  some_loads: [(SomeLane, u8)],
  pairs: PairCount,
  steps: [Step],
) {
  ((sam, sam_id), (sue, sue_id)) = (invited("Sam", :salesperson), invited("Sue", :salesperson))
  var it = Run {
    clients: [sam, sue, dispatcher(), signed_in("admin")],
    seller_ids: [sam_id, sue_id],
  }

  for (name, owner) in [
    ("A", Person.sam),
    ("B", Person.sue),
    ("C", Person.sue),
    ("D", Person.manager),
  ] {
    it.add_shipper(name, owner)
  }

  for at in 0..pairs { it.set_pair(:dee, at, pair_lengths[at]) }
  for (lane, miles) in some_trips { it.add_trip(:dee, lane.lane(), miles) }
  for (lane, pick) in some_loads {
    it.add_load(:manager, Int(pick) % it.model.shippers.size, lane.lane())
  }

  it.compare()
  for step in steps {
    it.take_step(step)
    it.compare()
  }
}

// ## Taking a step in both

fn Run.take_step(edit self, step: Step) {
  (pick, trips, loads) = (Int(step.pick), @model.trips.size, @model.loads.size)
  shipper = pick % @model.shippers.size
  owner = step.who else @model.shippers[shipper].owner
  sold = List.filled_by(trips, at => at).filter(at => @model.trips[at].sale is not none)
  lane = step.lane.lane()
  match step.kind {
    :add_trip => @add_trip(step.who else :dee, lane, step.miles)
    :change_trip => if trips > 0 {
      @change_trip(step.who else :dee, pick % trips, lane, step.miles)
    }
    :change_truck => if trips > 0 { @change_truck(step.who else :dee, pick % trips, step.miles) }
    :remove_trip => if trips > 0 { @remove_trip(step.who else :dee, pick % trips) }
    :change_miles => if trips > 0 {
      @change_trip(
        step.who else :dee,
        pick % trips,
        copy @model.trips[pick % trips].lane,
        step.miles,
      )
    }
    :set_pair => @set_pair(
      step.who else :dee,
      pick % some_pairs.size,
      pair_lengths[Int(step.other_pick) % pair_lengths.size],
    )
    :remove_pair => if not @model.pairs.is_empty() {
      @remove_pair(step.who else :dee, pick % @model.pairs.size)
    }
    :correct_town => @correct_town(step.who else :manager, pick, Int(step.other_pick))
    :add_load => @add_load(owner, shipper, lane)
    :change_load => if loads > 0 { @change_load(step.who, pick % loads, lane) }
    :remove_load => if loads > 0 { @change_load(step.who, pick % loads, none) }
    :sell_any => if trips > 0 and loads > 0 {
      @sell(step.who, pick % trips, Int(step.other_pick) % loads, step.miles)
    }
    :sell_match => {
      pairs = List.filled_by(trips * loads, n => (n / loads, n % loads))
      matches =
        pairs.filter(((trip, load)) => @model.can_sell(@model.trips[trip], @model.loads[load]))
      if not matches.is_empty() {
        (trip, load) = matches[pick % matches.size]
        @sell(step.who, trip, load, step.miles)
      }
    }
    :change_rate => if not sold.is_empty() {
      @change_rate(step.who, sold[pick % sold.size], step.miles)
    }
    :release => if not sold.is_empty() { @release(step.who else :dee, sold[pick % sold.size]) }
    :say_no => @call(owner, shipper, :declined, said_no: true)
    :say_maybe => @call(owner, shipper, :spoke, said_no: false)
    :no_answer => @call(owner, shipper, :no_answer, said_no: @model.shippers[shipper].said_no)
    :hand_over => @hand_over(step.who else :manager, shipper, Int(step.other_pick) % 2)
    :rename_shipper => @rename_shipper(owner, shipper, Int(step.other_pick))
    :replace_shipper => @replace_shipper(owner, shipper)
    :wait_days => {
      wait(100h)
      @model.hour += 100

      // A session ends after 30 days, which enough of these steps add up to.
      @clients = ["Sam", "Sue", "Dee", "admin"].map(name => signed_in(name))
    }
    :restart => {
      kill()
      start([])
    }
  }
}

// Returns whether the call went through. It has to be refused, in the right way, if the person may
// not make it or it isn't valid, and accepted otherwise.
fn Run.tries<T: Owned>(
  self,
  who: Person,
  call: ExportCall<T>,
  may: Bool,
  is_valid: Bool = true,
) -> Bool {
  status = @clients[Int(who)].post_call(call).status()
  expect status == if not may { 403 } else if not is_valid { 400 } else { 200 }
  status == 200
}

fn plans(who: Person) -> Bool { who is :dee | :manager }

fn Run.owner_of(self, load: ModelLoad) -> Person { @model.shipper(load.shipper_id).owner }

fn Run.add_shipper(edit self, name: Str, owner: Person) {
  id = add_shipper(@clients[Int(owner)], ShipperName.of(name) else panic("it's short"))
  @model.shippers.push(ModelShipper { id, name, owner })
}

fn Run.new_truck(edit self) -> Truck {
  @trucks += 1
  Truck.of("{@trucks}") else panic("it's short")
}

fn Run.add_trip(edit self, who: Person, lane: Lane, miles: Miles) {
  truck = @new_truck()
  if @tries(who, adding_trip(lane, miles, truck), plans(who)) {
    id = @clients[0].send(Server.trips.list()).map(it => it.id).max() else panic("it was added")
    @model.trips.push(ModelTrip { id, lane: @model.as_saved(lane), miles, truck })
  }
}

fn Run.change_trip(edit self, who: Person, at: Int, lane: Lane, miles: Miles) {
  trip = copy @model.trips[at]
  call = editing_trip(@clients[0], trip.id, lane: lane, miles: miles)
  changed = ModelTrip { ..trip, lane: @model.as_saved(lane), miles }
  is_valid = trip.sale is none or (changed.lane == trip.lane and @model.filled(changed) > 0)
  if @tries(who, call, plans(who), is_valid) { @model.trips[at] = changed }
}

fn Run.change_truck(edit self, who: Person, at: Int, miles: Miles) {
  (trip, truck) = (copy @model.trips[at], @new_truck())
  call = editing_trip(@clients[0], trip.id, miles: miles, truck: truck)
  may = if trip.sale is none { plans(who) } else { who is :dee }
  is_valid = trip.sale is none or @model.filled(ModelTrip { ..trip, miles }) > 0
  if not @tries(who, call, may, is_valid) { return }
  @model.trips[at] = ModelTrip { ..trip, miles, truck }
  if trip.sale is some(sale) {
    shipper = @model.shipper(sale.load.shipper_id).name
    @model.trips[at].add_line()
    @model.trips[at].swaps.insert(0, ModelSwap {
      who: who.label,
      shipper,
      from: trip.truck,
      to: truck,
    })
  }
}

fn Run.remove_trip(edit self, who: Person, at: Int) {
  trip = copy @model.trips[at]
  call = removing_trip(@clients[0], trip.id)
  if @tries(who, call, plans(who), is_valid: trip.sale is none) { _ = @model.trips.remove(at) }
}

// Adds the pair, or corrects it if it's listed.
fn Run.set_pair(edit self, who: Person, which: Int, miles: PairMiles) {
  (one, other) = (@model.spelled(some_pairs[which].0), @model.spelled(some_pairs[which].1))
  listed = @model.pairs.first_where(
    it => (it.one, it.other) == (one, other) or (it.other, it.one) == (one, other)
  )
  var changed = copy @model
  changed.pairs.retain(it => it != listed)
  changed.pairs.push(ModelPair { one, other, miles })
  is_done = if listed is some(was) {
    @tries(
      who,
      correcting_pair(listed_pair(one, other, was.miles), miles),
      plans(who),
      changed.all_deals_match(),
    )
  } else {
    @tries(who, pairing(one, other, miles), plans(who))
  }

  if is_done { @model = changed }
}

fn Run.remove_pair(edit self, who: Person, at: Int) {
  var changed = copy @model
  ModelPair { one, other, miles } = changed.pairs.remove(at)
  call = unpairing(listed_pair(one, other, miles))
  if @tries(who, call, plans(who), changed.all_deals_match()) { @model = changed }
}

// Besides the towns in use, it may pick one that isn't.
fn Run.correct_town(edit self, who: Person, pick: Int, other_pick: Int) {
  choices = @model.towns() + [Town("Joplin, MO")]
  (town, (typed, tidy)) = (choices[pick % choices.size], right_names[other_pick % right_names.size])
  uses = @clients[Int(Person.manager)].send(Server.corrections.uses(town))
  expect (uses.trips, uses.loads, uses.pairs) == @model.uses(town)
  corrected = if tidy is some(name) { @model.corrected(town, name) } else { none }
  if @tries(who, correcting_town(town, typed), who is :manager, is_valid: corrected is not none) {
    @model = corrected else panic("it was valid")
  }
}

fn Run.add_load(edit self, who: Person, shipper: Int, lane: Lane) {
  shipper_id = copy @model.shippers[shipper].id
  if @tries(who, adding_load(shipper_id, lane), @model.works_on(who, shipper_id)) {
    id = newest_load(@clients[0], shipper_id)
    @model.loads.push(ModelLoad { id, shipper_id, lane: @model.as_saved(lane) })
  }
}

// With no lane, this removes the load.
fn Run.change_load(edit self, someone: Person?, at: Int, new_lane: Lane?) {
  load = copy @model.loads[at]
  who = someone else @owner_of(load)
  (may, is_valid) = (@model.works_on(who, load.shipper_id), not @model.is_sold(load))
  if new_lane is some(lane) {
    call = Server.loads.change(load.id, Edit.of(load.lane, lane))
    if @tries(who, call, may, is_valid) { @model.loads[at].lane = @model.as_saved(lane) }
  } else {
    call = Server.loads.remove(Seen.of(ListedLoad { id: load.id, lane: load.lane }))
    if @tries(who, call, may, is_valid) { _ = @model.loads.remove(at) }
  }
}

fn Run.sell(edit self, someone: Person?, trip_at: Int, load_at: Int, rate: Rate) {
  (trip, load) = (copy @model.trips[trip_at], copy @model.loads[load_at])
  who = someone else @owner_of(load)
  page = @clients[Int(Person.manager)].send(Server.sales.offer(trip.id, load.id))
  expect (page.obstacle is none) == @model.can_sell(trip, load)
  expect page.offer.haul.removed == @model.removes(load.lane, trip)

  call = Server.sales.sell(Seen.of(page.offer), Terms { agreement: :contract, rate })
  may = @model.works_on(who, load.shipper_id)
  if not @tries(who, call, may, is_valid: @model.can_sell(trip, load)) { return }
  before = copy @model
  @model.trips[trip_at].sale = ModelSale { load, seller: who, rate, hour: @model.hour }
  @model.trips[trip_at].add_line()
  for edit shipper in @model.shippers {
    if shipper.id == load.shipper_id { shipper.said_no = false }
  }

  // The seller was shown just what the sale has done to each rival.
  rivals = @model.shippers.filter(
    it => it.id != load.shipper_id and @model.miles_for(it.id) < before.miles_for(it.id)
  )
  expect page.setbacks.sorted_by(it => it.name).map(it => (it.name, it.was, it.would_be))
    == rivals
      .sorted_by(it => it.name)
      .map(it => (it.name, position(before, it.id), position(@model, it.id)))
}

fn Run.change_rate(edit self, someone: Person?, at: Int, rate: Rate) {
  trip = copy @model.trips[at]
  sale = trip.sale else panic("it's sold")
  who = someone else @owner_of(sale.load)
  terms =
    Edit.of(Terms { agreement: :contract, rate: sale.rate }, Terms { agreement: :contract, rate })
  call = Server.deals.change_terms(trip.id, sale.load.id, terms)
  if @tries(who, call, @model.works_on(who, sale.load.shipper_id)) {
    @model.trips[at].sale = ModelSale { ..sale, rate }
    if rate != sale.rate { @model.trips[at].add_line() }
  }
}

fn Run.release(edit self, who: Person, at: Int) {
  call = releasing(@clients[0], @model.trips[at].id)
  if @tries(who, call, who is :dee) { @model.trips[at].sale = none }
}

fn Run.call(edit self, who: Person, at: Int, outcome: Outcome, said_no: Bool) {
  id = copy @model.shippers[at].id
  if @tries(who, logging_call(id, outcome), @model.works_on(who, id)) {
    @model.shippers[at].said_no = said_no
    expect @clients[Int(who)].send(Server.phone_calls.list(id))[0].who == who.label
  }
}

fn Run.hand_over(edit self, who: Person, at: Int, seller: Int) {
  call = Server.shippers.hand_over(@model.shippers[at].id, @seller_ids[seller])
  if @tries(who, call, who is :manager) { @model.shippers[at].owner = Person.all[seller] }
}

// The name is a respelling of its own or of another shipper's, or else a new one.
fn Run.rename_shipper(edit self, who: Person, at: Int, pick: Int) {
  shipper = copy @model.shippers[at]
  other = @model.shippers[pick % @model.shippers.size]
  choices: List<Text> = [
    "{shipper.name.lower_ascii()}.",
    " {other.name.upper_ascii()}",
    "{shipper.name}x",
  ]
  name = ShipperName.of(choices[pick % choices.size]) else panic("it's short")
  call = renaming_shipper(@clients[0], shipper.id, name)
  if @tries(who, call, @model.works_on(who, shipper.id), @model.can_rename(shipper, name)) {
    @model.shippers[at].name = name
  }
}

// Removes a shipper, and adds another of the same name.
fn Run.replace_shipper(edit self, who: Person, at: Int) {
  ModelShipper { id, name, owner, .. } = copy @model.shippers[at]
  call = Server.shippers.remove(id, Seen.of(Details {
    name: ShipperName.of(name) else panic("it's short"),
  }))

  if @tries(who, call, @model.works_on(who, id), is_valid: not @model.has_deal(id)) {
    _ = @model.shippers.remove(at)
    @model.loads.retain(load => load.shipper_id != id)
    @add_shipper(name, owner)
  }
}

// ## Comparing them

fn Run.compare(self) {
  (viewer, model) = (@clients[Int(Person.dee)], @model)
  listed = viewer.send(Server.prospects.list())
  expect listed.prospects.map(it => -it.miles) == listed.prospects.map(it => -it.miles).sorted()
  expect listed.prospects.map(it => it.id).sorted()
    == model.shippers.filter(it => model.is_prospect(it)).map(it => it.id).sorted()
  fills = model.shippers.flat_map(it => fills_shown(viewer, it.id, model))
  for row in listed.prospects { compare_row(row, fills, model) }
  expect listed.totals == Totals {
    empty: model.trips.sum(it => it.miles - model.filled(it)),
    reachable: model.reachable_miles(),
    filled: model.trips.sum(it => model.filled(it)),
    dollars: model.trips.sum(it => it.sale?.rate else 0),
  }

  for shipper in model.shippers {
    expect viewer.send(Server.shippers.one(shipper.id)).position
      == if shipper.said_no { none } else { some(position(model, shipper.id)) }
  }

  expect viewer.send(Server.places.in_use()) == model.towns().map(it => Text(it))
  expect pairs_for(viewer).sorted()
    == model.pairs
      .map(it => "{min(it.one, it.other)} and {max(it.one, it.other)}: {it.miles}")
      .sorted()
  trips = viewer.send(Server.trips.list()).sorted_by(it => it.id)
  expect trips.map(it => it.id) == model.trips.map(it => it.id)
  for at, trip in model.trips { compare_trip(viewer, trips[at], trip, fills, model) }
}

fn position(model: Model, shipper_id: Str) -> Position {
  Position { place: model.place_of(shipper_id), miles: model.miles_for(shipper_id) }
}

// Gives each load that the shipper's own screen puts on a trip. Several ways may tie, so the other
// screens are compared with these, and compare_row checks that they add up to the most.
fn fills_shown(viewer: TestClient, shipper_id: Str, model: Model) -> List<(ModelLoad, ModelTrip)> {
  fills = viewer.send(Server.loads.list(shipper_id)).filter_map(row => {
    load = model.loads.first_where(it => it.id == row.load.id) else panic("the model has it")
    expect row.load.lane == load.lane
    compare_sign(row.outlook, load, model)
    :open(link) = row.outlook else return none
    trip = model.trips.first_where(it => it.id == link.id) else panic("the model has it")
    expect model.can_sell(trip, load) and link.removed == model.removes(load.lane, trip)
    (load, trip)
  })

  expect Set.of(fills.map(((_, trip)) => trip.id)).size == fills.size
  fills
}

// A load has a Sign just when some open trip could be sold to carry it. A spare one's is for a trip
// from which it would remove the most.
fn compare_sign(outlook: Outlook, load: ModelLoad, model: Model) {
  trips = model.trips.filter(trip => model.can_sell(trip, load))
  expect (outlook is :open(_) | :spare(_)) == not trips.is_empty()
  :spare(link) = outlook else return
  trip = trips.first_where(it => it.id == link.id) else panic("it could be sold")
  expect link.removed == model.removes(load.lane, trip)
  expect trips.all(it => model.removes(load.lane, it) <= link.removed)
}

fn compare_row(row: Prospect, fills: [(ModelLoad, ModelTrip)], model: Model) {
  shipper = model.shipper(row.id)
  expect (row.name, row.owner) == (shipper.name, shipper.owner.label)
  expect Position { place: row.place, miles: row.miles } == position(model, row.id)

  own = fills.filter(((load, _)) => load.shipper_id == row.id)
  expect own.sum(((load, trip)) => model.removes(load.lane, trip)) == row.miles
  expect row.chances.map(it => (it.trip_id, it.lane.text(), it.rivals)).sorted()
    == own
      .map(
        ((_, trip)) => (
          trip.id,
          trip.lane.text(),
          Int(model.suitors(trip).count(it => it.id != row.id)),
        )
      )
      .sorted()

  missed = model.lately_sold().filter(trip => trip.sale?.load.shipper_id != row.id)
  lost = model.undoing(missed).miles_for(row.id) - row.miles
  expect row.loss?.miles == if lost == 0 { none } else { some(lost) }
  loss = row.loss else return
  expect loss.was_place == model.undoing(model.lately_sold()).place_of(row.id)
  costly = missed.filter(trip => model.undoing([copy trip]).miles_for(row.id) > row.miles)
  buyers = model.shippers.filter(it => costly.any(trip => trip.sale?.load.shipper_id == it.id))
  expect loss.buyers.sorted() == buyers.map(it => it.name).sorted()
}

fn compare_trip(
  viewer: TestClient,
  listed: ListedTrip,
  trip: ModelTrip,
  fills: [(ModelLoad, ModelTrip)],
  model: Model,
) {
  expect listed.plan == Plan { lane: trip.lane, miles: trip.miles, truck: trip.truck }
  expect listed.sold.map(it => (it.deal.load_id, it.shipper, it.seller, it.deal.terms.rate))
    == trip.sale.map(
      it => (it.load.id, model.shipper(it.load.shipper_id).name, Text(it.seller.label), it.rate)
    )

  lines = viewer.send(Server.history.of_trip(trip.id))
  if trip.sale is some(sale) {
    (route, removed) = (sale.load.lane.route, model.filled(trip))
    expect listed.sold?.haul == Haul { route, removed, still_empty: trip.miles - removed }
    expect lines[0].load_route == trip.last_load_route
  }

  swaps = lines.filter_map(line => {
    :truck_changed(from, to) = line.what else return none
    ModelSwap { who: line.who, shipper: line.shipper, from, to }
  })

  expect swaps == trip.swaps
  suitors = model.suitors(trip)
  expect listed.prospects == suitors.size
  if_released = model.undoing([copy trip])
  shown = viewer.send(Server.trips.one(trip.id)).suitors
  expect shown.map(it => (it.name, it.miles)).sorted()
    == suitors.map(it => (it.name, if_released.miles_for(it.id))).sorted()
  for suitor in shown {
    loads = model.wanted().filter(it => it.shipper_id == suitor.shipper_id)
    offered = suitor.loads.map(it => {
      load = loads.first_where(own => own.id == it.id) else panic("it offers its own load")
      expect it.haul.route == load.lane.route
      expect it.haul.removed == model.removes(load.lane, trip) > 0
      copy load
    })

    if trip.sale is not none { continue }  // No screen shows the ranking that a release would give.

    // Whichever of its loads the shipper agrees to, one with those towns is offered, once.
    sellable = Set.of(loads.filter(it => model.can_sell(trip, it)).map(it => it.lane.text()))
    expect offered.map(it => it.lane.text()).sorted() == sellable.keys().sorted()
    shortfalls = suitor.loads.map(it => it.haul.still_empty)
    if fills.first_where(((load, on)) => on.id == trip.id and loads.has(load)) is some((load, _)) {
      expect offered[0] == load and shortfalls[1..] == shortfalls[1..].sorted()
    } else {
      expect shortfalls == shortfalls.sorted()
    }
  }
}
