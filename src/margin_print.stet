// Carves the rules in the margin, each as a little before-and-after picture.
import ./block { Block, Ink }
import ./cabbage_print { ink_of }
import ./grammar { Microbe, Rule, Rules }
import ./growth { takes_over_after }
import ./lettering { carve_text, text_width }
import ./plane { Vec, circle, rectangle, xy }
import ./sheet { margin_top, panel_gap, panel_left, panel_width }

const panel_bottom = sheet.height - 96.0
const picture_size = 184.0

pub fn carve_rules(edit block: Block, rules: Rules) { carve_both_rules(edit block, rules, rules) }

// The height that a second row of panels adds to the margin, if the two sides need one.
pub fn second_row_height(left: Rules, right: Rules) -> F64 {
  are_same = Microbe.all.all(microbe => left.of(microbe).is_same_as(right.of(microbe)))
  if are_same { 0.0 } else { panel_bottom - margin_top + panel_gap }
}

// `side` says whose rule it shows, where the margin has two rows.
data Panel { left: F64, top: F64, bottom: F64, side: Text? }

// Each microbe has a column, with the right's rule beneath the left's if they differ.
pub fn carve_both_rules(edit block: Block, left: Rules, right: Rules) {
  drop = second_row_height(left, right)
  for column, microbe in Microbe.all {
    ours = left.of(microbe)
    theirs = right.of(microbe)
    upper = Panel { left: panel_left(column), top: margin_top, bottom: panel_bottom, side: "left" }
    lower = Panel { ..upper, top: margin_top + drop, bottom: panel_bottom + drop, side: "right" }
    if ours.is_same_as(theirs) {
      // Their spaces may differ, and the choice of spelling mustn't depend on which side is which.
      rule = if ours.text >= theirs.text { ours } else { theirs }
      side: Text? = if drop > 0.0 { "both" } else { none }
      carve_panel(edit block, microbe, rule, Panel { ..upper, bottom: lower.bottom, side })
    } else {
      carve_panel(edit block, microbe, ours, upper)
      carve_panel(edit block, microbe, theirs, lower)
    }
  }

  key = "Each degree-day of warmth buys one rewrite      X bud    F twig    + - turn    < shorten    [ ] branch"
  carve_text(edit block, :soot, key, xy(sheet.width / 2.0, panel_bottom + drop + 44.0), 16.0)
}

table brine(microbe: Microbe) -> Str {
  :fork    => "fresh"
  :curl    => "tart"
  :feather => "sour"
}

fn carve_panel(edit block: Block, microbe: Microbe, rule: Rule, panel: Panel) {
  Panel { left, top, bottom, side } = panel
  block.fill_outlined(:paper, rectangle(left, top, left + panel_width, bottom), 4.0)

  ink = ink_of(microbe)
  middle = (top + bottom) / 2.0 - 22.0
  block.fill(ink, rectangle(left + 10.0, top + 10.0, left + 270.0, bottom - 54.0))
  carve_text(edit block, :paper, microbe.name, xy(left + 140.0, middle - 50.0), 30.0)
  carve_text(edit block, :paper, "{brine(microbe)} brine", xy(left + 140.0, middle + 6.0), 16.0)
  carve_text(edit block, :paper, "from degree-day", xy(left + 140.0, middle + 42.0), 13.0)
  carve_text(
    edit block,
    :paper,
    "{takes_over_after(microbe) + 1}",
    xy(left + 140.0, middle + 74.0),
    20.0,
  )

  if side is some(word) {
    block.fill(:soot, rectangle(left + 280.0, top + 10.0, left + 424.0, top + 58.0))
    carve_text(edit block, :paper, word, xy(left + 352.0, top + 34.0), 22.0)
  }

  block.add(
    "<g class=\"rule\" pointer-events=\"painted\"><title>{microbe.name}: X becomes {rule.text}</title>\n"
  )
  before = xy(left + 312.0, middle + 4.0)
  block.line(:soot, [before + xy(0.0, 22.0), before], 8.0)
  carve_bud(edit block, before, xy(0.0, -1.0), 1.5)
  carve_arrow(edit block, xy(left + 346.0, middle))
  carve_after_picture(edit block, ink, rule, xy(left + 545.0, middle - 4.0))
  block.add("</g>\n")

  size = min(18.0, (panel_width - 40.0) / text_width(rule.text, 1.0))
  carve_text(edit block, ink, rule.text, xy(left + panel_width / 2.0, bottom - 27.0), size)
}

fn carve_arrow(edit block: Block, tail: Vec) {
  outline = [
    (0.0, -6.0),
    (40.0, -3.0),
    (34.0, -15.0),
    (64.0, 0.0),
    (34.0, 15.0),
    (40.0, 3.0),
    (0.0, 6.0),
  ]
  block.fill(:soot, outline.map(((x, y)) => tail + xy(x, y)))
}

// A bud is a round seed on the side of its joint that it will grow toward.
fn carve_bud(edit block: Block, at: Vec, heading: Vec, scale: F64) {
  block.fill_outlined(:straw, circle(at + heading.scale(8.5 * scale), 6.5 * scale), 2.0)
}

// The rule's own steps, pointing up from a stub of rib and fitted around `center`.
fn carve_after_picture(edit block: Block, ink: Ink, rule: Rule, center: Vec) {
  upright = xy(0.0, -1.0)
  joints = rule.joints().map(joint => joint.rotate(upright))
  stub = xy(0.0, 0.1)
  var low = stub, high = stub
  for joint in joints { (low, high) = (low.min(joint), high.max(joint)) }
  scale = picture_size / (high - low).max_abs_component()
  origin = center + xy(0.0, 8.0) - low.mix(high, 0.5).scale(scale)
  placed = joints.map(joint => origin + joint.scale(scale))

  for bud in rule.buds {
    carve_bud(edit block, placed[bud.joint], bud.heading.rotate(upright), 1.0)
  }

  block.line(:soot, [origin + stub.scale(scale), origin], 8.0)
  for index, step in rule.steps { block.line(ink, [placed[step.from], placed[index + 1]], 5.5) }
}
