// The loads that each shipper sends every week.
import calls { Edit, Seen }
import server/backend { Tx, User }
import ../share/lanes { Lane, Route, Trailer, Weekday, Weekdays }
import ./access
import ./board { Board }
import ./market
import ./outlooks
import ./outlooks { Outlook }
import ./places
import ./ranking
import ./state { Load, State }

// The same load, on each of several days.
pub data NewLoads { route: Route, weekdays: Weekdays, trailer: Trailer }

pub data ListedLoad { key id: Text, lane: Lane }

pub data LoadOutlook { load: ListedLoad, outlook: Outlook }

// Gives a shipper's loads in the order of the week.
export query list(user: User, db: State, shipper_id: Text) -> List<LoadOutlook> {
  _ = access.shipper(db, user, shipper_id, :look)
  open = Board(market.open_trips(db), db.nearby)
  fills = ranking.standing(market.candidate(db, shipper_id), open).fills
  listed = db.loads.all_with_key(it => it.shipper, shipper_id).map(row => {
    load = ListedLoad { id: row.key(), lane: row.value().lane }
    LoadOutlook { outlook: outlooks.of_load(db, load.id, load.lane, fills, open), load }
  })

  listed.sorted_by(it => Int(it.load.lane.weekday))
}

export mutation add(user: User, edit db: State, edit tx: Tx, shipper_id: Text, new: NewLoads) {
  _ = access.own_shipper(db, user, shipper_id)
  for weekday in Weekday.all {
    invariant if (old db).spells_towns_one_way() { db.spells_towns_one_way() }

    if not new.weekdays.has(weekday) { continue }
    lane = places.respelled(db, Lane { route: new.route, weekday, trailer: new.trailer })
    db.add_load(tx.new_id(), Load { shipper_id, lane })
  }
}

export mutation change(user: User, edit db: State, id: Text, lane: Edit<Lane>) -> Lane {
  saved = access.own_load(db, user, id)
  check_unsold(db, id)
  changed = places.respelled(db, lane.over(saved.lane))
  db.loads.put(id, Load { ..saved, lane: changed })
  changed
}

export mutation remove(user: User, edit db: State, seen: Seen<ListedLoad>) {
  id = seen.value.id
  seen.check_unchanged(ListedLoad { id, lane: access.own_load(db, user, id).lane })
  check_unsold(db, id)
  db.loads.remove(id)
}

fn check_unsold(db: State, id: Str) {
  if db.is_load_sold(id) {
    fail calls.invalid("This load has a trip. Ask a dispatcher to release that first.")
  }
}
