// Runs generated days at the office against the server, and against the model in model.tests. After
// each step, every figure on the prospect list, the trips and the deals has to agree.
import calls { Edit, ExportCall, Seen }
import random
import server/scenarios { TestClient, kill, start, wait }
import ../share/statuses { Outcome }
import ./account { signed_in }
import ./deals { deal_on }
import ./history
import ./loads { ListedLoad, adding_load, newest_load }
import ./main { play }
import ./matching { SomeLane }
import ./model { Model, ModelLoad, ModelSale, ModelShipper, ModelSwap, ModelTrip, Person }
import ./office { dispatcher }
import ./people { invited }
import ./phone_calls { logging_call }
import ./prospects { Prospect, Totals }
import ./ranking { Position }
import ./sales { Terms }
import ./shippers { Details, add_shipper }
import ./state { Miles, Rate, ShipperName, Truck }
import ./trips { ListedTrip, Plan, adding_trip }

type Kind =
  | add_trip
  | change_trip
  | change_truck
  | remove_trip
  | add_load
  | change_load
  | remove_load
  | sell_any
  | sell_match
  | change_rate
  | release
  | say_no
  | say_maybe
  | no_answer
  | hand_over
  | replace_shipper
  | wait_days
  | restart

// Each kind uses the fields that it needs. A pick counts round and round the rows that there are.
// If `who` is none, the step is taken by the person whose job it is.
data Step { kind: Kind, who: Person?, pick: u8, other_pick: u8, lane: SomeLane, miles: Miles }

type Steps = List<Step> where it.size <= 12
type SomeTrips = List<(SomeLane, Miles)> where 1 <= it.size <= 4
type SomeLoads = List<(SomeLane, u8)> where 1 <= it.size <= 6

test "the server agrees with the model after every step" (
  some_trips: SomeTrips,
  some_loads: SomeLoads,
  steps: Steps,
) with scenarios {
  set_time_limit(5m)
  play(() => run(some_trips, some_loads, steps))
}

// Generated lists are short and lean toward 0, so they seldom have several rivals and recent sales.
test "the server agrees with the model through a long and busy month" (seed: u32) with scenarios {
  set_time_limit(5m)
  var dice = random.new(seed)
  kinds = Kind.all.map(kind => kind) + [
    Kind.sell_match,
    :sell_match,
    :sell_match,
    :add_load,
    :add_load,
    :add_trip,
    :add_trip,
    :say_maybe,
  ]
  lengths: List<Miles> = [100, 100, 250, 400]  // with ties
  var some_trips = List<(SomeLane, Miles)>()
  var some_loads = List<(SomeLane, u8)>()
  var steps = List<Step>()
  for _ in 0..7 {
    some_trips.push((one_of(edit dice, SomeLane.all), one_of(edit dice, lengths)))
  }

  for _ in 0..10 {
    some_loads.push((one_of(edit dice, SomeLane.all), u8(dice.below(256))))
  }

  for _ in 0..60 {
    steps.push(Step {
      kind: one_of(edit dice, kinds),
      who: if dice.below(3) == 0 { one_of(edit dice, Person.all) } else { none },
      pick: u8(dice.below(256)),
      other_pick: u8(dice.below(256)),
      lane: one_of(edit dice, SomeLane.all),
      miles: one_of(edit dice, lengths),
    })
  }

  play(() => run(some_trips, some_loads, steps))
}

fn one_of<T: Copy>(edit dice: random.Rng, choices: [T]) -> T { choices[dice.below(choices.size)] }

// `clients` and `seller_ids` are in the order of Person's cases.
data Run {
  clients: List<TestClient>,
  seller_ids: List<Text>,
  model: Model = Model {},
  trucks: Int = 0,
}

fn run(some_trips: [(SomeLane, Miles)], some_loads: [(SomeLane, u8)], steps: [Step]) {
  ((sam, sam_id), (sue, sue_id)) = (invited("Sam", :salesperson), invited("Sue", :salesperson))
  var it = Run {
    clients: [sam, sue, dispatcher(), signed_in("admin")],
    seller_ids: [sam_id, sue_id],
  }

  for (name, owner) in [
    ("A", Person.sam),
    ("B", Person.sue),
    ("C", Person.sue),
    ("D", Person.manager),
  ] {
    it.add_shipper(name, owner)
  }

  for (lane, miles) in some_trips { it.add_trip(:dee, lane, miles) }
  for (lane, pick) in some_loads {
    it.add_load(:manager, Int(pick) % it.model.shippers.size, lane)
  }

  it.compare()
  for step in steps {
    it.take_step(step)
    it.compare()
  }
}

// ## Taking a step in both

fn Run.take_step(edit self, step: Step) {
  (pick, trips, loads) = (Int(step.pick), @model.trips.size, @model.loads.size)
  shipper = pick % @model.shippers.size
  owner = step.who else @model.shippers[shipper].owner
  sold = List.filled_by(trips, at => at).filter(at => @model.trips[at].sale is not none)
  match step.kind {
    :add_trip => @add_trip(step.who else :dee, step.lane, step.miles)
    :change_trip => if trips > 0 {
      @change_trip(step.who else :dee, pick % trips, step.lane, step.miles)
    }
    :change_truck => if trips > 0 { @change_truck(step.who else :dee, pick % trips, step.miles) }
    :remove_trip => if trips > 0 { @remove_trip(step.who else :dee, pick % trips) }
    :add_load => @add_load(owner, shipper, step.lane)
    :change_load => if loads > 0 { @change_load(step.who, pick % loads, step.lane) }
    :remove_load => if loads > 0 { @change_load(step.who, pick % loads, none) }
    :sell_any => if trips > 0 and loads > 0 {
      @sell(step.who, pick % trips, Int(step.other_pick) % loads, step.miles)
    }
    :sell_match => {
      pairs = List.filled_by(trips * loads, n => (n / loads, n % loads))
      matches =
        pairs.filter(((trip, load)) => @model.can_sell(@model.trips[trip], @model.loads[load]))
      if not matches.is_empty() {
        (trip, load) = matches[pick % matches.size]
        @sell(step.who, trip, load, step.miles)
      }
    }
    :change_rate => if not sold.is_empty() {
      @change_rate(step.who, sold[pick % sold.size], step.miles)
    }
    :release => if not sold.is_empty() { @release(step.who else :dee, sold[pick % sold.size]) }
    :say_no => @call(owner, shipper, :declined, said_no: true)
    :say_maybe => @call(owner, shipper, :spoke, said_no: false)
    :no_answer => @call(owner, shipper, :no_answer, said_no: @model.shippers[shipper].said_no)
    :hand_over => @hand_over(step.who else :manager, shipper, Int(step.other_pick) % 2)
    :replace_shipper => @replace_shipper(owner, shipper)
    :wait_days => {
      wait(100h)
      @model.hour += 100

      // A session ends after 30 days, which enough of these steps add up to.
      @clients = ["Sam", "Sue", "Dee", "admin"].map(name => signed_in(name))
    }
    :restart => {
      kill()
      start([])
    }
  }
}

// Returns whether the call went through. It has to be refused, in the right way, if the person may
// not make it or it isn't valid, and accepted otherwise.
fn Run.tries<T: Owned>(
  self,
  who: Person,
  call: ExportCall<T>,
  may: Bool,
  is_valid: Bool = true,
) -> Bool {
  status = @clients[Int(who)].post_call(call).status()
  expect status == if not may { 403 } else if not is_valid { 400 } else { 200 }
  status == 200
}

fn plans(who: Person) -> Bool { who is :dee | :manager }

fn Run.plan_of(self, trip: ModelTrip) -> Plan { @clients[0].send(Server.trips.one(trip.id)).plan }

fn Run.owner_of(self, load: ModelLoad) -> Person { @model.shipper(load.shipper_id).owner }

fn Run.add_shipper(edit self, name: Str, owner: Person) {
  id = add_shipper(@clients[Int(owner)], ShipperName.of(name) else panic("it's short"))
  @model.shippers.push(ModelShipper { id, name, owner })
}

fn Run.new_truck(edit self) -> Truck {
  @trucks += 1
  Truck.of("{@trucks}") else panic("it's short")
}

fn Run.add_trip(edit self, who: Person, lane: SomeLane, miles: Miles) {
  truck = @new_truck()
  if @tries(who, adding_trip(lane.lane(), miles, truck), plans(who)) {
    id = @clients[0].send(Server.trips.list()).map(it => it.id).max() else panic("it was added")
    @model.trips.push(ModelTrip { id, lane, miles, truck })
  }
}

fn Run.change_trip(edit self, who: Person, at: Int, lane: SomeLane, miles: Miles) {
  trip = copy @model.trips[at]
  plan = @plan_of(trip)
  call = Server.trips.change(trip.id, Edit.of(plan, Plan { ..plan, lane: lane.lane(), miles }))
  if @tries(who, call, plans(who), is_valid: trip.sale is none or lane == trip.lane) {
    @model.trips[at] = ModelTrip { ..trip, lane, miles }
  }
}

fn Run.change_truck(edit self, who: Person, at: Int, miles: Miles) {
  (trip, truck) = (copy @model.trips[at], @new_truck())
  plan = @plan_of(trip)
  call = Server.trips.change(trip.id, Edit.of(plan, Plan { ..plan, miles, truck }))
  if not @tries(who, call, if trip.sale is none { plans(who) } else { who is :dee }) { return }
  @model.trips[at] = ModelTrip { ..trip, miles, truck }
  if trip.sale is some(sale) {
    shipper = @model.shipper(sale.load.shipper_id).name
    @model.trips[at].swaps.insert(0, ModelSwap {
      who: who.label,
      shipper,
      from: trip.truck,
      to: truck,
    })
  }
}

fn Run.remove_trip(edit self, who: Person, at: Int) {
  trip = copy @model.trips[at]
  call = Server.trips.remove(trip.id, Seen.of(@plan_of(trip)))
  if @tries(who, call, plans(who), is_valid: trip.sale is none) { _ = @model.trips.remove(at) }
}

fn Run.add_load(edit self, who: Person, shipper: Int, lane: SomeLane) {
  shipper_id = copy @model.shippers[shipper].id
  if @tries(who, adding_load(shipper_id, lane.lane()), @model.works_on(who, shipper_id)) {
    @model.loads.push(ModelLoad { id: newest_load(@clients[0], shipper_id), shipper_id, lane })
  }
}

// With no lane, this removes the load.
fn Run.change_load(edit self, someone: Person?, at: Int, new_lane: SomeLane?) {
  load = copy @model.loads[at]
  who = someone else @owner_of(load)
  (may, is_valid) = (@model.works_on(who, load.shipper_id), not @model.is_sold(load))
  if new_lane is some(lane) {
    call = Server.loads.change(load.id, Edit.of(load.lane.lane(), lane.lane()))
    if @tries(who, call, may, is_valid) { @model.loads[at].lane = lane }
  } else {
    call = Server.loads.remove(Seen.of(ListedLoad { id: load.id, lane: load.lane.lane() }))
    if @tries(who, call, may, is_valid) { _ = @model.loads.remove(at) }
  }
}

fn Run.sell(edit self, someone: Person?, trip_at: Int, load_at: Int, rate: Rate) {
  (trip, load) = (copy @model.trips[trip_at], copy @model.loads[load_at])
  who = someone else @owner_of(load)
  page = @clients[Int(Person.manager)].send(Server.sales.offer(trip.id, load.id))
  expect (page.obstacle is none) == @model.can_sell(trip, load)

  call = Server.sales.sell(Seen.of(page.offer), Terms { agreement: :contract, rate })
  may = @model.works_on(who, load.shipper_id)
  if not @tries(who, call, may, is_valid: @model.can_sell(trip, load)) { return }
  before = copy @model
  @model.trips[trip_at].sale = ModelSale { load, seller: who, rate, hour: @model.hour }
  for edit shipper in @model.shippers {
    if shipper.id == load.shipper_id { shipper.said_no = false }
  }

  // The seller was shown just what the sale has done to each rival.
  rivals = @model.shippers.filter(
    it => it.id != load.shipper_id and @model.miles_for(it.id) < before.miles_for(it.id)
  )
  expect page.setbacks.sorted_by(it => it.name).map(it => (it.name, it.was, it.would_be))
    == rivals
      .sorted_by(it => it.name)
      .map(it => (it.name, position(before, it.id), position(@model, it.id)))
}

fn Run.change_rate(edit self, someone: Person?, at: Int, rate: Rate) {
  trip = copy @model.trips[at]
  sale = trip.sale else panic("it's sold")
  who = someone else @owner_of(sale.load)
  terms =
    Edit.of(Terms { agreement: :contract, rate: sale.rate }, Terms { agreement: :contract, rate })
  call = Server.deals.change_terms(trip.id, sale.load.id, terms)
  if @tries(who, call, @model.works_on(who, sale.load.shipper_id)) {
    @model.trips[at].sale = ModelSale { ..sale, rate }
  }
}

fn Run.release(edit self, who: Person, at: Int) {
  call = Server.deals.release(Seen.of(deal_on(@clients[0], @model.trips[at].id)))
  if @tries(who, call, who is :dee) { @model.trips[at].sale = none }
}

fn Run.call(edit self, who: Person, at: Int, outcome: Outcome, said_no: Bool) {
  id = copy @model.shippers[at].id
  if @tries(who, logging_call(id, outcome), @model.works_on(who, id)) {
    @model.shippers[at].said_no = said_no
    expect @clients[Int(who)].send(Server.phone_calls.list(id))[0].who == who.label
  }
}

fn Run.hand_over(edit self, who: Person, at: Int, seller: Int) {
  call = Server.shippers.hand_over(@model.shippers[at].id, @seller_ids[seller])
  if @tries(who, call, who is :manager) { @model.shippers[at].owner = Person.all[seller] }
}

// Removes a shipper, and adds another of the same name.
fn Run.replace_shipper(edit self, who: Person, at: Int) {
  ModelShipper { id, name, owner, .. } = copy @model.shippers[at]
  call = Server.shippers.remove(id, Seen.of(Details {
    name: ShipperName.of(name) else panic("it's short"),
  }))

  if @tries(who, call, @model.works_on(who, id), is_valid: not @model.has_deal(id)) {
    _ = @model.shippers.remove(at)
    @model.loads.retain(load => load.shipper_id != id)
    @add_shipper(name, owner)
  }
}

// ## Comparing them

fn Run.compare(self) {
  (viewer, model) = (@clients[Int(Person.dee)], @model)
  listed = viewer.send(Server.prospects.list())
  expect listed.prospects.map(it => -it.miles) == listed.prospects.map(it => -it.miles).sorted()
  expect listed.prospects.map(it => it.id).sorted()
    == model.shippers.filter(it => model.is_prospect(it)).map(it => it.id).sorted()
  for row in listed.prospects { compare_row(row, model) }
  expect listed.totals == Totals {
    empty: model.trips.sum(it => if it.sale is none { it.miles } else { 0 }),
    reachable: model.reachable_miles(),
    filled: model.trips.sum(it => if it.sale is none { 0 } else { it.miles }),
    dollars: model.trips.sum(it => it.sale?.rate else 0),
  }

  for shipper in model.shippers {
    expect viewer.send(Server.shippers.one(shipper.id)).position
      == if shipper.said_no { none } else { some(position(model, shipper.id)) }
  }

  trips = viewer.send(Server.trips.list()).sorted_by(it => it.id)
  expect trips.map(it => it.id) == model.trips.map(it => it.id)
  for at, trip in model.trips { compare_trip(viewer, trips[at], trip, model) }
}

fn position(model: Model, shipper_id: Str) -> Position {
  Position { place: model.place_of(shipper_id), miles: model.miles_for(shipper_id) }
}

fn compare_row(row: Prospect, model: Model) {
  shipper = model.shipper(row.id)
  expect (row.name, row.owner) == (shipper.name, shipper.owner.label)
  expect Position { place: row.place, miles: row.miles } == position(model, row.id)

  // Trips of one lane and length are as good as each other, so this doesn't compare their ids.
  chances = row.chances.map(chance => {
    trip = model.trips.first_where(it => it.id == chance.trip_id and it.sale is none)
    (chance.lane.text(), trip?.miles else 0, chance.rivals)
  })

  expect chances.sorted()
    == model.trips_for(row.id)
      .map(trip => {
        (
          trip.lane.lane().text(),
          Int(trip.miles),
          model.suitors(trip.lane).count(it => it.id != row.id),
        )
      })
      .sorted()

  missed = model.lately_sold().filter(trip => trip.sale?.load.shipper_id != row.id)
  lost = model.undoing(missed).miles_for(row.id) - row.miles
  expect row.loss?.miles == if lost == 0 { none } else { some(lost) }
  loss = row.loss else return
  expect loss.was_place == model.undoing(model.lately_sold()).place_of(row.id)
  costly = missed.filter(trip => model.undoing([copy trip]).miles_for(row.id) > row.miles)
  buyers = model.shippers.filter(it => costly.any(trip => trip.sale?.load.shipper_id == it.id))
  expect loss.buyers.sorted() == buyers.map(it => it.name).sorted()
}

fn compare_trip(viewer: TestClient, listed: ListedTrip, trip: ModelTrip, model: Model) {
  expect listed.plan == Plan { lane: trip.lane.lane(), miles: trip.miles, truck: trip.truck }
  expect listed.sold.map(it => (it.deal.load_id, it.shipper, it.seller, it.deal.terms.rate))
    == trip.sale.map(
      it => (it.load.id, model.shipper(it.load.shipper_id).name, Text(it.seller.label), it.rate)
    )

  swaps = viewer.send(Server.history.of_trip(trip.id)).filter_map(line => {
    :truck_changed(from, to) = line.what else return none
    ModelSwap { who: line.who, shipper: line.shipper, from, to }
  })

  expect swaps == trip.swaps
  suitors = model.suitors(trip.lane)
  expect listed.prospects == suitors.size
  if_released = model.undoing([copy trip])
  expect viewer.send(Server.trips.one(trip.id)).suitors.map(it => (it.name, it.miles)).sorted()
    == suitors.map(it => (it.name, if_released.miles_for(it.id))).sorted()
}
