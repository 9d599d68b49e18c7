// The week's trips home, with a row for each day.
import icons { Icon }
import ../../share/lanes { Weekday }
import ../../src/account
import ../../src/trips { ListedTrip }
import ./layout { Shell }
import ./trip_forms { NewTripDialog }

view TripsScreen() at "/trips" in Shell {
  live me = await Server.account.me()
  live week = await Server.trips.list()
  var is_adding = false

  <title>"Trips home"</title>
  <header>
    <hgroup>
      <h1>"Trips home"</h1>
      <p>
        "The runs that our trucks make every week with no load of their own, and who fills them."
      </p>
    </hgroup>
    if @me.allowed.has(:plan_trips) {
      <button class="primary" on.click={@is_adding = true}>
        <Icon name={icons.plus}/>
        "Add a trip"
      </button>
    }
  </header>
  if @is_adding { <NewTripDialog on.close={@is_adding = false}/> }
  if @week.is_empty() {
    <p class="empty">"No trips yet. Dispatchers add each one on which a truck comes home empty."</p>
  }
  for day in Weekday.all {
    that_day = @week.filter(trip => trip.plan.lane.weekday == day)
    if not that_day.is_empty() { <Day day={day} that_day={that_day}/> }
  }
}

view Day(day: Weekday, that_day: List<ListedTrip>) {
  live empty_miles = that_day.sum(trip => trip.sold?.haul.still_empty else trip.plan.miles)

  <section class="day" aria-label={day.label}>
    <hgroup>
      <h2>{day.label}</h2>
      <p>
        if @empty_miles == 0 { "All filled" } else { "{@empty_miles.with_commas()} mi empty" }
      </p>
    </hgroup>
    <ul>
      for trip in that_day { <TripCard trip={trip}/> }
    </ul>
  </section>
}

view TripCard(trip: ListedTrip) {
  live plan = trip.plan

  <li>
    <a class="card trip" class.sold={trip.sold is not none} href="/trips/{trip.id}">
      <strong>{@plan.lane.route.text()}</strong>
      <small>
        "{@plan.miles.with_commas()} mi · {@plan.lane.trailer.label} · Truck {@plan.truck}"
      </small>
      <p class="state">
        if trip.sold is some(listed) {
          <span class="badge {listed.status.tone}">{listed.status.label}</span>
          " {listed.shipper}"
        } else if trip.prospects > 0 {
          <span class="badge">"Empty"</span>
          " {trip.prospects.with_noun("prospect", "prospects")}"
        } else {
          <span class="badge danger">"Empty"</span>
          " No prospects"
        }
      </p>
    </a>
  </li>
}
