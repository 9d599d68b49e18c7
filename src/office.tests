// The people and the lanes that the scenes share.
import server/scenarios { TestClient }
import ../share/lanes { Lane, Route, Trailer, Weekday }
import ../share/towns { Town }
import ./people { invited }

pub fn dispatcher(name: Str = "Dee") -> TestClient { invited(name, :dispatcher).0 }
pub fn salesperson(name: Str) -> TestClient { invited(name, :salesperson).0 }

// A lane that ends at the carrier's home, in Springfield.
pub fn home_from(from: Town, weekday: Weekday, trailer: Trailer = :dry_van) -> Lane {
  Lane { route: Route { from, to: "Springfield, MO" }, weekday, trailer }
}

pub fn memphis() -> Lane { home_from("Memphis, TN", :tuesday) }
pub fn tulsa() -> Lane { home_from("Tulsa, OK", :thursday, :reefer) }
