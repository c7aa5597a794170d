// Puts a plate together: one cabbage or two, lifted out of their crocks and set on the ground.
import random
import ./block { Block, Ink }
import ./cabbage_print { carve_cabbage }
import ./comparison { Comparison }
import ./ground_print { across, gouge_row }
import ./key_print { carve_key, key_height }
import ./margin_print { carve_both_rules, carve_rules, second_row_height }
import ./plane { Vec, between, direction, rectangle, sample, xy }
import ./report
import ./scenery_print { carve_bough }
import ./sheet
import ./sheet_print { framed, title }
import ./sprigs { Sprig }
import ./tag_print { carve_plate_tag }
import ./yard { Cabbage }

// Two cabbages of this size just fit side by side in the frame.
const magnification = 3.05

const horizon = 1216.0
const foot_y = 1288.0
const tag_top = 1316.0
const moon_y = 745.0
const moon_radius = 585.0

pub fn close_up(cabbage: Cabbage) -> Text uses nothing {
  middle = sheet.width / 2.0
  var picture = carve_setting([middle])
  carve_specimen(edit picture, cabbage, middle, against: [])

  var block = framed(picture, "A close-up", sheet.height)
  carve_rules(edit block, cabbage.rules)
  block.svg(sheet.width, sheet.height, title)
}

pub fn of_pair(left: Cabbage, right: Cabbage) -> Text uses nothing {
  (left_sprigs, right_sprigs) = (left.sprigs(), right.sprigs())
  quarter = (sheet.right - sheet.left) / 4.0
  (left_x, right_x) = (sheet.left + quarter, sheet.right - quarter)
  var picture = carve_setting([left_x, right_x])
  carve_specimen(edit picture, left, left_x, against: right_sprigs)
  carve_specimen(edit picture, right, right_x, against: left_sprigs)

  height = sheet.height + key_height + second_row_height(left.rules, right.rules)
  var block = framed(picture, "A comparison", height)
  carve_key(edit block, report.verdict(Comparison(left_sprigs, right_sprigs)))
  block.add("<g transform=\"translate(0 {key_height})\">\n")
  carve_both_rules(edit block, left.rules, right.rules)
  block.add("</g>\n")
  block.svg(sheet.width, height, title)
}

fn carve_specimen(edit block: Block, cabbage: Cabbage, x: F64, against: [Sprig]) {
  // Rule 8. What it's set against has no say in which veins are carved.
  claim before carve_cabbage(_, _, carved, _, _) {
    carved.leaves == cabbage.leaves and carved.warmth == cabbage.warmth
  }

  carve_cabbage(edit block, xy(x, foot_y), cabbage, magnification, against)
  carve_plate_tag(edit block, xy(x, tag_top), cabbage)
}

// The night, the ground, and a moon behind each place where a cabbage will stand.
fn carve_setting(places: [F64]) -> Block {
  // It's the same in every winter, so that it favors neither side of a comparison.
  var hand = random.new(5)
  var block = Block.new()
  block.fill(:indigo, rectangle(sheet.left, sheet.top, sheet.right, horizon))
  for x in places { carve_halo(edit block, xy(x, moon_y), places, edit hand) }
  for x in places { block.fill(:paper, ring(xy(x, moon_y), moon_radius + 8.0)) }
  for x in places { block.fill(:straw, ring(xy(x, moon_y), moon_radius)) }
  for x in places { carve_rays(edit block, xy(x, moon_y), edit hand) }

  // One cabbage leaves room for a tree on each side.
  if places.size == 1 {
    carve_bough(edit block, xy(sheet.left + 190.0, horizon), -88.0, 0, edit hand)
    carve_bough(edit block, xy(sheet.right - 190.0, horizon), -94.0, 0, edit hand)
  }

  carve_ground(edit block, edit hand)
  block
}

fn ring(center: Vec, radius: F64) -> List<Vec> {
  sample(240, t => center + direction(90.0 + 360.0 * t).scale(radius))
}

// Rings of light, which fade into the dark and stop where another moon's begin.
fn carve_halo(edit block: Block, moon: Vec, places: [F64], edit rng: random.Rng) {
  for row in 1..40 {
    curve = ring(moon, moon_radius + 10.0 + 17.0 * F64(row))
    for run in curve.split_where(v => places.any(x => (v.x - x).abs() < (v.x - moon.x).abs())) {
      if row <= 6 {
        gouge_row(edit block, :frost, run, 12, 9.0 - F64(row), edit rng)
      } else {
        gouge_row(edit block, :soot, run, 10, 2.0 + 0.3 * F64(row), edit rng)
      }
    }
  }
}

fn carve_rays(edit block: Block, moon: Vec, edit rng: random.Rng) {
  for ray in 0..180 {
    outward = direction(2.0 * F64(ray))
    tip = moon + outward.scale(moon_radius - between(edit rng, 12.0, 40.0))
    block.nick(:persimmon, moon + outward.scale(430.0), tip, between(edit rng, 4.0, 8.0))
  }
}

fn carve_ground(edit block: Block, edit rng: random.Rng) {
  block.fill(:soot, rectangle(sheet.left, horizon, sheet.right, sheet.bottom))
  block.line(:paper, [xy(sheet.left, horizon), xy(sheet.right, horizon)], 6.0)
  for row in 1..21 {
    level = horizon + 4.0 + 15.0 * F64(row)
    furrow = across(x => level + 0.5 * F64(row) * (x / 150.0 + F64(row) / 5.0).sin())
    ink = if row % 5 == 0 { Ink.straw } else { Ink.persimmon }
    gouge_row(edit block, ink, furrow, 14, 3.5 + 0.15 * F64(row), edit rng)
  }
}
