// How deals stand, with the words and the colors that the page shows for them.

pub table DealStatus | label: Str      | tone: Literal {
  release_asked      | "Release asked" | "danger"
  trial_over         | "Trial over"    | "warning"
  trial              | "On trial"      | "hue-1"
  contract           | "Contract"      | "success"
}
