// What the page calls things.
import ./body { Body, Part }
import ./gait { stance_of }

// Names the part that made this body, as in "a second arm".
pub fn part_name(body: Body, part: Part) -> Text {
  if body.count(part) == 2 { return "a second {part.name}" }
  if part == :arm { "an arm" } else { "a {part.name}" }
}

// `count` is how many there will be once it wakes.
pub table promise(part: Part, count: Int) -> Str {
  :arm  | 1 => "Rows from the front."
  :arm  | _ => "Pulls turn and turn about."
  :leg  | 1 => "Kicks from behind."
  :leg  | _ => "Two legs can take steps."
  :neck | _ => "Nods, and vaults when it lands."
  :hand | _ => "Holds where a twig would slip."
  :foot | _ => "Grips the steeper slopes."
  :head | _ => "Sees far, and is good to roll on."
}

// Says how a body gets about.
pub fn gait_name(body: Body) -> Str {
  if body.size() == 0 { return "Rolling" }

  match stance_of(body) {
    :lying => if body.heads == 0 { "Nodding" } else { "Head over heels" }
    :propped => if body.arms == 1 { "Flopping" } else { "Rowing" }
    :handstand => by_size(body, "Cartwheeling", "Teetering", "Walking on its hands")
    :crouched => by_size(body, "Scrambling", "Loping", "Walking")
    :upright if body.legs == 1 => "Hopping"
    :upright => by_size(body, "Stumbling", "Toddling", "Walking")
  }
}

fn by_size(body: Body, young: Str, nearly: Str, grown: Str) -> Str {
  match body.size() {
    6 => grown
    5 => nearly
    else => young
  }
}
