// How times, counts and shares are written.

const opening_hour = 8

// A length of time, in minutes and seconds.
pub fn minutes(seconds: Int) -> Text { "{seconds / 60}:{(seconds % 60).zero_pad(2)}" }

pub fn minutes_or_dash(seconds: Int?) -> Text { seconds.map(it => minutes(it)) else "–" }

// The time of day, this many seconds into the shift.
pub fn clock(time: Int) -> Text {
  "{opening_hour + time / 3600}:{(time / 60 % 60).zero_pad(2)}"
}

pub fn exact_clock(time: Int) -> Text { "{clock(time)}:{(time % 60).zero_pad(2)}" }

// The page's counts have no commas, and `with_noun` would write "1,289 calls".
pub fn calls(count: Int) -> Text {
  if count == 1 { "1 call" } else { "{count} calls" }
}

pub fn share(part: Int, whole: Int) -> Text {
  if whole == 0 { "–" } else { "{percent(part, whole).to_fixed(1)}%" }
}

pub fn percent(part: Int, whole: Int) -> F64 { 100.0 * F64(part) / F64(whole) }

// Drafts are lettered from A.
pub fn letter(place: Int) -> Text { "{Char(u8(65 + place))}" }

expect [0, 59, 605].map(minutes) == ["0:00", "0:59", "10:05"]
expect [0, 3599, 7265].map(exact_clock) == ["8:00:00", "8:59:59", "10:01:05"]
expect [0, 1, 1289].map(calls) == ["0 calls", "1 call", "1289 calls"]
expect share(2, 3) == "66.7%" and share(0, 0) == "–"
