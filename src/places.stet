// The towns that people have entered so far, which the forms suggest.
import server/backend { User }
import ../share/towns
import ./access
import ./state { State }

// Gives each town once, as it was first spelled.
export query in_use(user: User, db: State) -> List<Text> {
  access.permit(user, :look)
  var spellings = Map<Text, Text>()
  trip_routes = db.trips.all().map(row => row.value().lane.route)
  load_routes = db.loads.all().map(row => row.value().lane.route)
  for route in trip_routes + load_routes {
    _ = spellings.get_or_insert(towns.key(route.from), route.from)
    _ = spellings.get_or_insert(towns.key(route.to), route.to)
  }

  spellings.values().sorted()
}
