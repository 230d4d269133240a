// What the keyboard can do.
import widgets/shortcuts { Command, Keys }
import widgets/toasts
import ../rules/holdups { Holdup }
import ./figures
import ./history
import ./playback
import ./screen

pub table Action | label: Str          | keys: Keys {
  play           | "Play or pause"     | "k"
  back           | "Back 5 seconds"    | "j"
  forward        | "Forward 5 seconds" | "l"
  next_holdup    | "Next holdup"       | "n"
  undo           | "Undo"              | "mod+z"
  redo           | "Redo"              | "mod+shift+z"
}

pub const all: List<Command<Action>> =
  Action.all.map(id => Command { id, label: id.label, keys: id.keys })

pub fn perform(wanted: Action) {
  if wanted is not :undo | :redo and screen.shown != :replay { screen.show(:replay) }
  match wanted {
    :play => playback.play_or_pause()
    :back => playback.seek(playback.time - 5)
    :forward => playback.seek(playback.time + 5)
    :next_holdup => skip_to_holdup()
    :undo => history.undo_step()
    :redo => history.redo_step()
  }
}

fn skip_to_holdup() {
  // If no call is explained then none is waiting, so there's none to skip in this second.
  shown = Holdup { time: playback.time, call: playback.explained else 0 }
  match holdups.next_holdup(figures.played, shown) {
    some(holdup) => playback.inspect(holdup.call, holdup.time)
    none => toasts.show("There are no more holdups in this shift.")
  }
}
