// The facts that head a screen about one trip.
import ../../share/lanes { Lane }

pub view LaneFacts(lane: Lane, miles: Int, truck: Str) {
  <dl class="stats facts">
    <div><dt>"Every"</dt><dd>{lane.weekday.label}</dd></div>
    <div><dt>"Trailer"</dt><dd>{lane.trailer.label}</dd></div>
    <div><dt>"Miles"</dt><dd>{miles.with_commas()}</dd></div>
    <div><dt>"Truck"</dt><dd>{truck}</dd></div>
  </dl>
}
