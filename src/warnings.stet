// Tells the user of a rule that's too fine, or that grew nothing.
import ./grammar { Microbe }
import ./options { Side }
import ./yard { Yard }

pub fn warnings_of(yard: Yard, side: Side) -> List<Text> {
  Microbe.all.filter_map(microbe => {
    "{side.prefix}{microbe.name}: {try warning_about(yard, microbe)}"
  })
}

fn warning_about(yard: Yard, microbe: Microbe) -> Text? {
  // Rule 7.
  claim (result is not none)
    == (yard.rules.of(microbe).is_too_fine() or not yard.has_grown(microbe))

  too_fine = "this rule's shortest twig may be too fine to carve"
  match (yard.rules.of(microbe).is_too_fine(), yard.has_grown(microbe)) {
    (true, true) => "{too_fine}, so fewer {microbe.name}s may grow"
    (true, false) => "{too_fine}, and no crock has any {microbe.name}s"
    (false, false) => "this rule found no room, so no crock has any {microbe.name}s"
    (false, true) => none
  }
}
