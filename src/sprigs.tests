import ./grammar { Rules }
import ./growth { ripen }

test "the tally splits a crock's warmth among the microbes, in turn" {
  leaves = ripen(Rules.usual(), 200)
  for (warmth, counts) in [
    (0, "0 forks, 0 curls, 0 feathers"),
    (50, "50 forks, 0 curls, 0 feathers"),
    (51, "50 forks, 1 curl, 0 feathers"),
    (200, "50 forks, 75 curls, 75 feathers"),
  ] {
    expect tally(sprigs_in(leaves, warmth)).join(", ") == counts
  }
}
