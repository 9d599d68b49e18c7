// The week's totals, and a road that shows how much of the way home is filled.
import ../../src/prospects { Totals }

pub view Figures(totals: Totals) {
  live all_miles = F64(totals.empty) + F64(totals.filled)

  <dl class="stats">
    <div><dt>"Empty miles a week"</dt><dd>{totals.empty.with_commas()}</dd></div>
    <div>
      <dt><i class="reachable"></i>"Prospects could fill"</dt>
      <dd>{totals.reachable.with_commas()}</dd>
    </div>
    <div><dt><i class="filled"></i>"Filled so far"</dt><dd>{totals.filled.with_commas()}</dd></div>
    <div><dt>"Earned a week"</dt><dd>"${totals.dollars.with_commas()}"</dd></div>
  </dl>
  if @all_miles > 0.0 {
    <div class="road" aria-hidden="true">
      <span class="filled" style.width="{percent(totals.filled, @all_miles)}%"></span>
      <span class="reachable" style.width="{percent(totals.reachable, @all_miles)}%"></span>
    </div>
  }
}

pub fn percent(miles: Int, whole: F64) -> F64 { (100.0 * F64(miles) / whole).floor() }
