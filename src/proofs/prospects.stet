// Carries what's claimed of a market and its ranking over to the saved rows.
part of prospects

proof fn is_best_in_store(db: State, for_sale: Market, candidate: Candidate, standing: Standing) {
  require market.are_the_open_trips(for_sale.trips, db) and market.has_its_free_loads(candidate, db)
  require ranking.is_standing_of(standing, candidate, for_sale.trips, db.nearby)
  claim standing.shipper_id == candidate.shipper_id and is_scored(db, standing)
}

spec fn is_scored(db: State, standing: Standing) -> Bool {
  opaque

  is_best_plan(db, standing.shipper_id, standing.fills)
    and standing.miles == ranking.miles_of(standing.fills)
}
