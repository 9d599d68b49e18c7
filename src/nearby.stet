// The pairs of towns that are near enough for a truck to run empty between them for a load.
import calls { Edit, Seen }
import fields
import server/backend { User }
import ../share/lanes { Route }
import ./access
import ./deals
import ./places
import ./state { PairMiles, State }

// It makes no difference which of its towns is `from`.
pub data ListedPair { towns: Route, miles: PairMiles }

pub ListedPair is fields.Fields

// What can be corrected about a pair.
pub data Distance { miles: PairMiles }

export query list(user: User, db: State) -> List<ListedPair> {
  access.permit(user, :look)
  db.nearby.all().to_list().map(((pair, miles)) => ListedPair { towns: pair.route(), miles })
}

export mutation add(user: User, edit db: State, new: ListedPair) {
  access.permit(user, :pair_towns)
  towns = places.respelled_route(db, new.towns)
  pair = state.pair_of(towns.from, towns.to) else panic("a route has two different towns")
  if db.nearby.get(pair) is some(miles) {
    fail calls.invalid(
      "{pair.route().as_pair()} are already paired, at {miles.with_noun("mile", "miles")}."
    )
  }

  db.add_pair(pair, new.miles)
}

export mutation change(
  user: User,
  edit db: State,
  towns: Route,
  distance: Edit<Distance>,
) -> Distance {
  (pair, miles) = access.pair_to_change(db, user, towns)
  changed = distance.over(Distance { miles })
  db.nearby.put(pair, changed.miles)
  if db.unmatched_sale() is some(sale) { fail deals.would_remove_no_miles(db, sale) }
  changed
}

export mutation remove(user: User, edit db: State, seen: Seen<ListedPair>) {
  (pair, miles) = access.pair_to_change(db, user, seen.value.towns)
  seen.check_unchanged(ListedPair { ..seen.value, miles })
  db.nearby.remove(pair)
  if db.unmatched_sale() is some(sale) {
    buyer = db.shipper_name(sale.shipper_id)
    fail calls.invalid(
      "The deal with {buyer} relies on this pair. A dispatcher has to release its trip first."
    )
  }
}
