// Judges the options, and says what to make of them or why they're refused. Nothing is grown here.
import ./depths { Depths, parse_depths, usual_depths }
import ./grammar { Microbe, Rule, Rules }
import ./options { Given, Options, Side }
import ./winter { Winter }
import ./yard { Pick }

// What one side's yard is grown from.
pub data Source { side: Side, seed: Int, depths: Depths, rules: Rules }

pub type Request =
  | whole_yard(Source)
  | close_up(Source, Pick)
  | pair(left: Source, left_pick: Pick, right: Source, right_pick: Pick)

pub data Refused { message: Text }

pub fn read_request(options: Options) -> Request {
  // The first failure is the one that's reported, so the order of these steps is the order of
  // errors that NOTES.md promises. Each step judges the left side, and then any right.
  if options.first_against() is some(name) and options.crock is none {
    fail Refused { message: "{name} needs --crock, to say which cabbage goes on the left" }
  }

  sides = options.sides()
  picks = sides.filter_map(given => read_pick(given))
  depths = sides.map(given => read_depths(given))
  rules = sides.map(given => read_rules(given))
  sources = List.filled_by(sides.size, at => {
    Source { side: sides[at].side, seed: sides[at].seed, depths: depths[at], rules: rules[at] }
  })

  for source in sources { check_frost(source) }

  match picks {
    [] => :whole_yard(sources[0])
    [pick] => :close_up(sources[0], pick)
    [left, right, ..] => :pair(sources[0], left, sources[1], right)
  }
}

fn read_pick(given: Given) -> Pick? {
  Pick.parse(try given.crock)
    else fail Refused { message: "{given.side.prefix}crock has to be 1 to 5, drift or frozen" }
}

fn read_depths(given: Given) -> Depths {
  text = given.depths else return usual_depths
  form = "five whole numbers from 4 to 66, written like 32,4,66,4,49"
  parse_depths(text) else fail Refused { message: "{given.side.prefix}depths has to be {form}" }
}

// The order of these is part of the order of errors too.
fn read_rules(given: Given) -> Rules {
  fork = read_rule(given.side, :fork, given.fork)
  curl = read_rule(given.side, :curl, given.curl)
  feather = read_rule(given.side, :feather, given.feather)
  Rules { fork, curl, feather }
}

fn read_rule(side: Side, microbe: Microbe, text: Text?) -> Rule {
  Rule.parse(text else microbe.usual_rule) catch e {
    fail Refused { message: "{side.prefix}{microbe.name}: {e.message}" }
  }
}

// Every winter has a half-frozen crock (rule 5 in NOTES.md), so depths that leave none are refused.
fn check_frost(source: Source) {
  Source { side, seed, depths, .. } = source
  winter = Winter.new(seed)
  if winter.half_freezes_one(depths) { return }
  advice = "raise one, such as crock {winter.wind.frozen_site + 1}"
  fail Refused {
    message: "{side.prefix}depths has to leave a crock half frozen in winter {seed}, so {advice}",
  }
}
