// Says in words what a picture would show.
import ./comparison { Comparison }
import ./sprigs { Sprig, tally }
import ./winter { sites }
import ./yard { Cabbage, Yard }

pub fn of_yard(yard: Yard) -> Text {
  List.filled_by(sites.size, site => of_cabbage(yard.lift(:site(site)))).join("")
}

pub fn of_cabbage(cabbage: Cabbage) -> Text {
  sprigs = cabbage.sprigs()
  warmth = cabbage.warmth.with_noun("degree-day")

  // A degree-day buys one sprig or nothing.
  "{cabbage.origin()}: {warmth}, {listed(sprigs)}, {cabbage.warmth - sprigs.size} unspent\n"
}

pub fn of_pair(left: Cabbage, right: Cabbage) -> Text {
  comparison = Comparison(left.sprigs(), right.sprigs())
  [
    "left: {of_cabbage(left)}",
    "right: {of_cabbage(right)}",
    "shared: {listed(comparison.shared)}\n",
    "only left: {listed(comparison.only_left)}\n",
    "only right: {listed(comparison.only_right)}\n",
    "{verdict(comparison)}\n",
  ].join("")
}

pub fn verdict(comparison: Comparison) -> Text {
  degree_day = comparison.parting_degree_day() else return "the same veins"
  "they part at degree-day {degree_day}"
}

fn listed(sprigs: [Sprig]) -> Text { tally(sprigs).join(", ") }
