// Who sold or released each trip, or changed its deal or its truck in between, and when.
import server/backend { Tx, User }
import ../share/lanes { Lane, Route }
import ./access
import ./account
import ./state { Event, Sale, State }

pub type Happening = state.Happening

// `load_route` is none if the load's towns were its trip's.
pub data Entry {
  key id: Text,
  at: Moment,
  who: Text,
  lane: Lane,
  load_route: Route?,
  shipper: Text,
  what: Happening,
}

// `older` is what to pass as `before` for the following page, if there is one.
pub data EntryPage { entries: List<Entry>, older: Text? }

const page_size = 20

pub fn record(edit db: State, edit tx: Tx, trip_id: Str, sale: Sale, what: Happening) {
  lane = db.trips.get(trip_id)?.lane else panic("a sold trip isn't removed")
  (shipper, route) = (db.shipper_name(sale.shipper_id), db.load_lane(sale).route)
  db.history.insert((trip_id, tx.new_id()), Event {
    at: tx.now,
    user_id: tx.user_id,
    lane,
    shipper,
    what,
    load_route: if route == lane.route { none } else { route },
  })
}

// Both of these give the newest first.
export query latest(user: User, db: State, before: Text) -> EntryPage {
  access.permit(user, :look)
  newest_first = db.history.all_by(it => it.in_order).reversed()
  page = newest_first.page(before, page_size, (key, event) => entry(db, key.1, event))
  EntryPage { entries: page.items, older: page.next }
}

export query of_trip(user: User, db: State, trip_id: Text) -> List<Entry> {
  access.permit(user, :look)
  db.history.all().under(trip_id).reversed().map(row => entry(db, row.key().1, row.value()))
}

fn entry(db: State, id: Str, event: Event) -> Entry {
  Event { at, user_id, lane, shipper, what, load_route } = event
  Entry { id, at, who: account.name_of(db, user_id), lane, load_route, shipper, what }
}
