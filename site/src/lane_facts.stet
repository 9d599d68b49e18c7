// The facts that head a screen about one trip.
import ../../share/lanes { Haul, Lane, Route }

pub view LaneFacts(lane: Lane, miles: Int, truck: Str) {
  <dl class="stats facts">
    <div><dt>"Every"</dt><dd>{lane.weekday.label}</dd></div>
    <div><dt>"Trailer"</dt><dd>{lane.trailer.label}</dd></div>
    <div><dt>"Miles"</dt><dd>{miles.with_commas()}</dd></div>
    <div><dt>"Truck"</dt><dd>{truck}</dd></div>
  </dl>
}

// This is only drawn for a load whose towns aren't its trip's.
pub view BothRoutes(trip: Route, haul: Haul) {
  if haul.route != trip {
    <div class="both-routes">
      <p>"Trip: {trip.text()}"</p>
      <p>"Load: {haul.route.text()}"</p>
      <p><strong>{haul.miles_text()}</strong></p>
    </div>
  }
}
