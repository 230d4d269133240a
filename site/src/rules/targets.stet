// The service targets that the supervisor answers for. All times are in seconds.
import ./people { Language, Topic }

// Targets are judged on the mornings numbered from 1 to this.
pub const mornings_judged = 20

pub const most_targets = 8
pub const longest_wait = 600
pub const wait_step = 5

pub type Percent = Int where 0 <= it <= 100, "Enter a whole percentage from 0 to 100."
pub type Wait = Int where 0 <= it <= longest_wait and it % wait_step == 0
pub type Mornings = Int where 0 <= it <= mornings_judged, "Enter from 0 to 20 mornings."

// What a target counts: the calls that are answered within a wait, or those that hang up.
pub type Counted = in_time(Wait) | hang_ups

// A target with no language or no topic covers them all. At least `percent` of those calls have to
// be in time, or at most `percent` may hang up.
pub data CallTarget {
  counted: Counted,
  percent: Percent,
  language: Language? = none,
  topic: Topic? = none,
}

// `overwork` has the most mornings on which any one agent may be overworked.
pub type Target = calls(CallTarget) | overwork(Mornings)

pub type Targets = List<Target> where it.size <= most_targets

pub const usual_targets: Targets = [
  :calls(CallTarget { counted: :in_time(120), percent: 70 }),
  :calls(CallTarget { counted: :hang_ups, percent: 10, language: :french }),
  :calls(CallTarget { counted: :hang_ups, percent: 10, language: :cree }),
  :overwork(10),
]
