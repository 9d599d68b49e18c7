// The history of deals, in sentences.
import locale
import widgets/relative_time { RelativeTime }
import ../../src/history { Entry }
import ../../src/sales { Terms }

pub view HistoryList(entries: List<Entry>, shows_lanes: Bool) {
  if entries.is_empty() {
    <p class="muted">"Every sale and release will be listed here."</p>
  }
  <ul class="list">
    for entry in entries {
      <li class="event">
        <div>
          <p>{sentence(entry)}</p>
          if shows_lanes or entry.load_route is not none { <small>{entry.lane.text()}</small> }
          if entry.load_route is some(route) { <small>"Load: {route.text()}"</small> }
        </div>
        <RelativeTime class="muted" at={entry.at} is_past={true}/>
      </li>
    }
  </ul>
}

fn sentence(entry: Entry) -> Text {
  Entry { who, shipper, .. } = entry
  match entry.what {
    :sold(terms) => "{who} signed {shipper} to {describe(terms)}."
    :terms_changed(terms) => "{who} changed the deal with {shipper} to {describe(terms)}."
    :truck_changed(from, to) => "{who} changed {shipper}'s trip from truck {from} to truck {to}."
    :release_asked(reason) => "{who} asked for a release from {shipper}: {reason}"
    :kept => "{who} kept the trip sold to {shipper}."
    :released => "{who} released the trip from {shipper}."
  }
}

fn describe(terms: Terms) -> Text {
  agreement = match terms.agreement {
    :trial(last_day) => "a trial until {locale.date(last_day)}"
    :contract => "a contract"
  }

  "{agreement} at ${terms.rate.with_commas()} a load"
}
