// Which of the results is on show.
import widgets/toasts
import ../rules/holdups
import ./edits
import ./figures
import ./plan
import ./playback

pub table Screen | label: Str {
  replay         | "Replay"
  pool           | "Who may answer"
  waits          | "Who waits"
  load           | "Who's overworked"
  compare        | "Compare drafts"
  targets        | "Targets"
  team           | "Team"
}

pub var shown = Screen.replay

pub fn show(wanted: Screen) {
  playback.pause()
  @shown = wanted
}

// Opens the replay at this call.
pub fn watch(call: Size) {
  ticket = figures.played.tickets[call]
  playback.inspect(call, holdups.moment_to_watch(figures.played, call))
  @shown = :replay
  Window.focus("play")

  // A call that didn't wait isn't in the queue, so the replay would say nothing of it.
  if not playback.queue.has(call) and ticket.connections.first() is some(made) {
    toasts.show("{plan.team[made.agent].name} answered call {call + 1} at once.")
  }
}

// Opens a screen at one draft's morning. The person may have scrolled far down the screen before.
pub fn open_morning(wanted: Screen, draft: Size, morning_number: Int) {
  if not edits.go_to_morning(draft, morning_number) { return }
  show(wanted)
  Window.focus("screens-tab")
  Window.scroll_to("screens")
}
