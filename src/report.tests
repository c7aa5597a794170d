import ./grammar { Rule, Rules }
import ./sample_rules { no_room }

test "a count of 1 takes the singular" {
  lace = Yard(1, Rules.usual()).lift(:drift)
  expect of_cabbage(Cabbage { ..lace, warmth: 0 })
    == "winter 1, crock 2: 0 degree-days, 0 forks, 0 curls, 0 feathers, 0 unspent\n"
  expect of_cabbage(Cabbage { ..lace, warmth: 1 })
    == "winter 1, crock 2: 1 degree-day, 1 fork, 0 curls, 0 feathers, 0 unspent\n"
  expect of_cabbage(Cabbage { ..lace, warmth: 51 })
    == "winter 1, crock 2: 51 degree-days, 50 forks, 1 curl, 0 feathers, 0 unspent\n"
}

test "the degree-days of a microbe that has no room are unspent, though later ones buy sprigs" {
  rules = Rules { ..Rules.usual(), curl: Rule.parse(no_room) }
  expect of_cabbage(Yard(5, rules).lift(:site(4)))
    == "winter 5, crock 5: 126 degree-days, 50 forks, 0 curls, 1 feather, 75 unspent\n"
}

test "a comparison gives six lines" {
  lace = Yard(1, Rules.usual()).lift(:drift)
  expect of_pair(Cabbage { ..lace, warmth: 50 }, Cabbage { ..lace, warmth: 51 }) == """
    left: winter 1, crock 2: 50 degree-days, 50 forks, 0 curls, 0 feathers, 0 unspent
    right: winter 1, crock 2: 51 degree-days, 50 forks, 1 curl, 0 feathers, 0 unspent
    shared: 50 forks, 0 curls, 0 feathers
    only left: 0 forks, 0 curls, 0 feathers
    only right: 0 forks, 1 curl, 0 feathers
    they part at degree-day 51

    """
}

test "more warmth that bought nothing leaves the same veins" {
  rules = Rules { ..Rules.usual(), feather: Rule.parse(no_room) }
  yard = Yard(1, rules)
  expect of_pair(yard.lift(:drift), yard.lift(:site(2))).ends_with("\nthe same veins\n")
}
