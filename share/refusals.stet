// The codes by which the page tells one of the server's refusals from another.

// An edit would change a sold trip's towns, day or trailer.
pub const trip_sold = "trip_sold"
