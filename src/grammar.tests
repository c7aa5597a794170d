// The twigs as (root x, root y, tip x, tip y), for a sprig that grows 1,000 up from (5, 0).
fn grown(text: Str, is_mirrored: Bool = false) -> List<(Int, Int, Int, Int)> {
  pose = Pose { root: Point { x: 5, y: 0 }, reach: xy(0.0, 1000.0), is_mirrored }
  Rule.parse(text).lines_at(pose).map(twig => {
    (Int(twig.root.x), Int(twig.root.y), Int(twig.tip.x), Int(twig.tip.y))
  })
}

expect grown("F F") == [(5, 0, 5, 500), (5, 500, 5, 1000)]
expect grown("F<F") == [(5, 0, 5, 556), (5, 556, 5, 1000)]
expect grown("+++F") == [(5, 0, -861, 500)]
expect grown("+++F", is_mirrored: true) == [(5, 0, 871, 500)]
expect grown("F[---F]F") == [(5, 0, 5, 500), (5, 500, 438, 750), (5, 500, 5, 1000)]

test "a bud sits on the joint where it's written, once" {
  expect Rule.parse("XF[+FXX]X").buds.map(bud => Int(bud.joint)) == [0, 2, 1]
}

test "each usual rule leaves buds for the next microbe" {
  expect not Rules.usual().of(each(Microbe.all)).buds.is_empty()
}

expect Rule.parse("<".repeat(5000) + "F") fails :too_long
expect Rule.parse("F" + "+X".repeat(1000)) fails :too_long
expect Rule.parse("FY") fails :unknown_symbol
expect Rule.parse("F[F") fails :unbalanced
expect Rule.parse("F]F[") fails :unbalanced
expect Rule.parse("") fails :no_twig
expect Rule.parse("[+X]X") fails :no_twig
expect Rule.parse("[F]F") fails :tangled
expect Rule.parse("FF+++++++F+++++++FFF") fails :tangled
expect Rule.parse("F" + "<".repeat(100) + "F") fails :tangled
expect Rule.parse("<".repeat(1999) + "F") fails :tangled

test "how fine a rule is doesn't depend on its scale or on which way it faces" {
  start = each("", "+++++", "<".repeat(40), "<".repeat(1690))
  expect not Rule.parse(start + "F".repeat(166)).is_too_fine()
  expect Rule.parse(start + "F".repeat(167)).is_too_fine()
}

test "a twig is measured against the straight way to the furthest joint, and not along the veins" {
  expect not Rule.parse("F".repeat(150) + "++++++" + "F".repeat(150)).is_too_fine()
  expect not Rule.parse("[+++++++++{"F".repeat(150)}]{"F".repeat(150)}").is_too_fine()
}

test "turning full circle doesn't make more buds" {
  expect Rule.parse("F" + "+X".repeat(299)).buds.size == 18
}

test "a twig may not lie along another, or end on one, at a slant either" {
  slanted = each("[+F][+<F]", "F[+FF][+<F]", "+F+++++++++<F", "+[F]+++<F------F")
  expect Rule.parse(slanted) fails :tangled
}

// Pieces that keep a generated rule's brackets balanced, and often bring it back to itself.
table Piece | text: Str {
  twig      | "F"
  shorter   | "<F"
  left      | "+++F"
  right     | "------F"
  back      | "+++++++++"
  branch    | "[F]"
  side      | "[+++FF]"
}

fn is_refused(text: Str) -> Bool {
  _ = Rule.parse(text) catch e {
    expect e == :tangled
    return true
  }

  false
}

test "whether a rule is tangled doesn't depend on which way it faces" (pieces: [Piece; 4]) {
  text = pieces.map(piece => piece.text).join("") + "F"
  for turns in 1..turns_in_circle {
    expect is_refused("+".repeat(turns) + text) == is_refused(text)
  }
}

fn is_refused_for_length(text: Str) -> Bool {
  _ = Rule.parse(text) catch e { return e == :too_long }
  false
}

// Most of these make a rule bad in some other way too.
table Padding | text: Str {
  space       | " "
  turn        | "+"
  shorter     | "<"
  opening     | "["
  closing     | "]"
  unknown     | "f"
  three_bytes | "→"
}

type Twigs = Int where 0 <= it <= 300

test "a rule is too long just when it's past a limit, whatever else is wrong with it" (
  twigs: Twigs,
  padding: Padding,
  is_padded_first: Bool,
) {
  for letters in [Int(twigs), 300, 301] {
    for characters in [letters, 2000, 2001] {
      body = "F".repeat(twigs) + "X".repeat(letters - twigs)
      pad = padding.text.repeat(characters - letters)
      text = if is_padded_first { pad + body } else { body + pad }
      expect is_refused_for_length(text) == (letters > 300 or characters > 2000)
    }
  }
}
