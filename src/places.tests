import calls { Edit }
import server/scenarios
import ./account { signed_in }
import ./helpers/examples { home_from, tulsa }
import ./helpers/requests { add_load, add_shipper, add_trip, adding_trip, editing_trip }
import ./loads
import ./main { play }

test "however a town is typed, in a new or an edited trip or load, it's saved one way"
    with scenarios {
  play(() => {
    manager = signed_in("admin")
    acme = add_shipper(manager, "Acme")
    manager.send(adding_trip(home_from("st. louis mo", :monday), 215, "1"))
    _ = add_load(manager, acme, home_from("Saint Louis, MO", :monday))

    (load_id, trip_id) = (add_load(manager, acme, tulsa()), add_trip(manager, tulsa(), 180, "2"))
    typed = home_from("ST LOUIS,MO", :friday)
    _ = manager.send(Server.loads.change(load_id, Edit.of(tulsa(), typed)))
    _ = manager.send(editing_trip(manager, trip_id, lane: typed))

    expect manager.send(Server.places.in_use()) == ["Springfield, MO", "St. Louis, MO"]
  })
}

test "a town whose state is missing or mistyped is refused" with scenarios {
  play(() => {
    manager = signed_in("admin")
    town: Town = each("Santa Fe", "Memphis, TM", "Memphis, TN, US", ", , TN")
    expect add_load(manager, add_shipper(manager, "Acme"), home_from(town, :monday)) fails e
      and e.message == "\"{town}\" isn't a town and its two-letter state, as in Memphis, TN."
  })
}
