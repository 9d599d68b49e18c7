fn progress_after(outcomes: [Outcome]) -> Progress {
  var progress = Progress.new
  for outcome in outcomes { progress = progress.after(outcome) }
  progress
}

test "a missed call never sets a shipper back, and a good one overrides a no" {
  expect progress_after([:no_answer]) is :tried
  expect progress_after([:spoke, :no_answer]) is :talking
  expect progress_after([:quoted, :no_answer, :spoke]) is :quoted
  expect progress_after([:quoted, :declined, :no_answer]) is :declined
  expect progress_after([:declined, :spoke]) is :talking
}
