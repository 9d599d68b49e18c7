// What the scenes read back.
import test_tabs { BrowserTab, css }
import server/scenarios { TestClient, wait }
import ../deals { Deal }
import ../loads
import ../nearby
import ../prospects
import ../trips { Plan }

// ## From the server

pub fn ranking_for(viewer: TestClient) -> List<Text> {
  viewer.send(Server.prospects.list()).prospects.map(it => "{it.name} {it.miles}")
}

pub fn pairs_for(viewer: TestClient) -> List<Text> {
  viewer.send(Server.nearby.list()).map(it => "{it.towns.as_pair()}: {it.miles}")
}

pub fn plan_of(viewer: TestClient, trip_id: Str) -> Plan {
  viewer.send(Server.trips.one(trip_id)).plan
}

pub fn deal_on(viewer: TestClient, trip_id: Str) -> Deal {
  viewer.send(Server.trips.one(trip_id)).sold?.deal else panic("the trip isn't sold")
}

pub fn newest_load(viewer: TestClient, shipper_id: Str) -> Text {
  ids = viewer.send(Server.loads.list(shipper_id)).map(it => it.load.id)
  ids.max() else panic("it has just been added")
}

// ## From a page

// Gives each row of the list as its place, its name and its miles.
pub fn ranking_on(tab: BrowserTab) -> List<Text> {
  (places, names) = (tab.texts(css(".place")), tab.texts(css(".who a")))
  miles = tab.texts(css(".miles strong"))
  List.filled_by(names.size, i => "{places[i]} {names[i]} {miles[i]}")
}

pub fn pairs_on(tab: BrowserTab) -> List<Text> {
  (towns, miles) = (tab.texts(css(".towns")), tab.texts(css(".distance")))
  List.filled_by(towns.size, i => "{towns[i]}: {miles[i]}")
}

// Searches the screen's table, and gives the shippers whose rows are left.
pub fn found_by(tab: BrowserTab, words: Str) -> List<Text> {
  tab.type(css("input[type=search]"), words)
  wait(1s)
  tab.texts(css("tbody .row-link"))
}
