// What the page calls things.
import ./body { Body, Part }
import ./gait { Stance, stance_of }

// Names the part that made this body, as in "a second arm".
pub fn part_name(body: Body, part: Part) -> Text {
  if body.count(part) == 2 { return "a second {part.name}" }
  if part == :arm { "an arm" } else { "a {part.name}" }
}

// `count` is how many there will be once it wakes.
pub table promise(part: Part, count: Int) -> Str {
  :arm  | 1 => "Rows from the front."
  :arm  | _ => "Pulls turn and turn about."
  :leg  | 1 => "Kicks from behind."
  :leg  | _ => "Two legs can take steps."
  :neck | _ => "Nods, and vaults when it lands."
  :hand | _ => "Holds where a twig would slip."
  :foot | _ => "Grips the steeper slopes."
  :head | _ => "Sees far, and is good to roll on."
}

// As in "2 legs, 1 foot".
pub fn parts_of(body: Body) -> Text {
  Part.all
    .filter(part => body.count(part) > 0)
    .map(
      part => body.count(part)
        .with_noun(part.name, if part == :foot { "feet" } else { "{part.name}s" })
    )
    .join(", ")
}

pub fn pieces(count: Int, out_of: Int) -> Text { "{count} of {out_of} pieces of sea glass" }

// Says how a body gets about.
pub fn gait_name(body: Body) -> Str {
  name_for(stance_of(body), body.arms + body.legs, body.size())
}

table name_for(stance: Stance, arms_and_legs: Int, size: Int) -> Str {
  :lying     | _ | 0 => "Rolling"
  :lying     | _ | 1 => "Nodding"
  :lying     | _ | _ => "Somersaulting"
  :propped   | 1 | _ => "Flopping"
  :propped   | _ | _ => "Rowing"
  :upright   | 1 | _ => "Hopping"
  :handstand | _ | 6 => "Handwalking"
  _          | _ | 6 => "Walking"
  :handstand | _ | 4 => "Cartwheeling"
  :handstand | _ | _ => "Teetering"
  :crouched  | _ | 2 => "Scrabbling"
  :crouched  | _ | 3 => "Scrambling"
  :crouched  | _ | 4 => "Lolloping"
  :crouched  | _ | _ => "Loping"
  :upright   | _ | 2 => "Stumbling"
  :upright   | _ | 3 => "Lurching"
  :upright   | _ | 4 => "Tottering"
  :upright   | _ | _ => "Toddling"
}
