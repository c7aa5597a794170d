// The tiny grammar. Every rule rewrites a bud, X, into a sprig of twigs and new buds.
import ./plane { Vec, direction, distance_to_line, xy }
import ./segments { Point, Segment, runs_into }

const turns_in_circle = 18
const shrink_factor = 0.8
const max_twigs_and_buds = 300
const max_characters = 2000

// The microbes, in the order in which they take over.
pub table Microbe | usual_rule: Str {
  fork            | "F[+++X][---X]F[++F[++X]-FX][--F[--X]+FX]"
  curl            | "F[---X]F+[---X]F++[----X]<F++[----X]F+++<F+++<F+++<F+++<F"
  feather         | "F[++F][--F]F[++<FX][--<FX]<F[++<F][--<F]<FX"
}

// Joint 0 is the bud that's rewritten, and twig n runs from joint `from` to joint n + 1.
pub data Step { from: Size, to: Vec }

// `heading` is a unit vector.
pub data NewBud { joint: Size, heading: Vec }

// A rule's sprig sets out from the origin along the x axis, and its furthest joint is 1 away.
pub type Rule {
  pub readonly text: Text,
  pub readonly steps: List<Step>,
  pub readonly buds: List<NewBud>,
}
  // The time that a print takes grows with its rules' twigs, buds and letters.
  claim @steps.size + @buds.size <= 300
  claim @text.char_count() <= 2000

pub fn Rule.joints(self) -> List<Vec> { [xy(0.0, 0.0)] + @steps.map(step => step.to) }

// A twig that's less than this share of its sprig's reach may round to nothing on the veins' grid,
// and then its sprig doesn't grow.
const finest_share = 0.006

pub fn Rule.is_too_fine(self) -> Bool {
  joints = @joints()
  furthest = joints.map(joint => joint.length()).max() else panic("a rule has its bud")
  @steps.any(step => (step.to - joints[step.from]).length() < finest_share * furthest)
}

pub fn Rule.is_same_as(self, other: Rule) -> Bool {
  @text.replace(" ", "") == other.text.replace(" ", "")
}

pub data Rules { fork: Rule, curl: Rule, feather: Rule }

pub fn Rules.of(self, microbe: Microbe) -> read Rule {
  match microbe {
    :fork => @fork
    :curl => @curl
    :feather => @feather
  }
}

pub table BadRule | message: Str {
  too_long        | "this rule is too long: it may have 300 F's and X's, and 2000 characters in all"
  unknown_symbol  | "a rule is made of F X + - < [ and ]"
  unbalanced      | "every [ needs a ] after it, and every ] a [ before it"
  no_twig         | "a rule needs an F, or it would grow nothing"
  tangled         | "its twigs cross, or are too small to tell apart, so it could never grow"
}

data Turtle { joint: Size = 0, at: Vec, turns: Int = 0, stride: F64 = 1.0 }

fn Turtle.heading(self) -> Vec {
  direction(360.0 * F64(@turns.floor_mod(turns_in_circle)) / F64(turns_in_circle))
}

fn is_twig_or_bud(symbol: Char) -> Bool { symbol is 'F' | 'X' }

pub fn Rule.parse(text: Str) -> Rule {
  symbols = text.char_list()
  if text.char_count() > max_characters or symbols.count(is_twig_or_bud) > max_twigs_and_buds {
    fail BadRule.too_long
  }

  var turtle = Turtle { at: xy(0.0, 0.0) }, saved = List<Turtle>()
  var steps = List<Step>(), buds = List<NewBud>()
  for at, symbol in symbols {
    invariant steps.size + buds.size <= symbols[..at].count(is_twig_or_bud)

    match symbol {
      'F' => {
        turtle.at = turtle.at + turtle.heading().scale(turtle.stride)
        steps.push(Step { from: turtle.joint, to: turtle.at })
        turtle.joint = steps.size
      }
      'X' => buds.push_unique(NewBud { joint: turtle.joint, heading: turtle.heading() })
      '+' => turtle.turns += 1
      '-' => turtle.turns -= 1
      '<' => turtle.stride *= shrink_factor
      '[' => saved.push(turtle)
      ']' => turtle = saved.pop() else fail BadRule.unbalanced
      ' ' => {}
      else => fail BadRule.unknown_symbol
    }
  }

  if not saved.is_empty() { fail BadRule.unbalanced }
  reach = steps.map(step => step.to.length()).max() else fail BadRule.no_twig
  if reach == 0.0 { fail BadRule.tangled }
  for edit step in steps { step.to = xy(step.to.x / reach, step.to.y / reach) }

  rule = Rule { text, steps, buds }
  if rule.is_tangled() { fail BadRule.tangled }
  rule
}

pub fn Rules.usual() -> Rules {
  Rules {
    fork: Rule.parse(Microbe.fork.usual_rule),
    curl: Rule.parse(Microbe.curl.usual_rule),
    feather: Rule.parse(Microbe.feather.usual_rule),
  } catch _ {
    panic("the usual rules are well formed")
  }
}

// Where a sprig grows. `reach` points along the bud, and is as long as the sprig's furthest joint
// is far.
pub data Pose { root: Point, reach: Vec, is_mirrored: Bool = false }

// Turns, scales and mirrors a vector of the rule's.
pub fn Pose.orient(self, v: Vec) -> Vec {
  xy(v.x, if @is_mirrored { -v.y } else { v.y }).rotate(@reach)
}

// Where the rule's twigs would lie. Each joint is rounded to the grid once, so they meet exactly.
pub fn Rule.lines_at(self, pose: Pose) -> List<Segment> {
  var lines = List<Segment>()
  for step in @steps {
    root = if step.from == 0 { pose.root } else { lines[step.from - 1].tip }
    lines.push(Segment { root, tip: Point.nearest(pose.root.vec() + pose.orient(step.to)) })
  }

  lines
}

// A rule is tried out far larger than it will ever grow.
const trial_reach = 100_000.0

// A joint this near a twig is on it. Rounding to the grid moves the two by less than this, so it
// can't decide whether any other twigs cross.
const touching = 2.0 / trial_reach

// Whether two twigs meet anywhere but at a joint that they share.
fn Rule.is_tangled(self) -> Bool {
  joints = @joints()
  lines = @lines_at(Pose { root: Point { x: 0, y: 0 }, reach: xy(trial_reach, 0.0) })
  for index, step in @steps {
    if lines[..index].any(earlier => runs_into(lines[index], earlier)) { return true }
    for at, joint in joints {
      if at == step.from or at == index + 1 { continue }
      if distance_to_line(joint, joints[step.from], step.to) < touching { return true }
    }
  }

  false
}
