// Plays each draft's twenty mornings while Targets is on show, and keeps them until an edit.
import worker
import ../rules/report { Report }
import ../rules/targets { mornings_judged }
import ../rules/trials { Played, Setup, Trials }
import ./plan
import ./screen

var trials = Trials()

live setups = plan.drafts.map(draft => Setup {
  morning_kind: plan.morning_kind,
  team: plan.team,
  clauses: draft.applied_clauses(),
})

// Drafts that apply the same clauses share their mornings.
live unfinished =
  Set.of(@setups.filter(setup => @trials.mornings_played(setup) < mornings_judged)).keys()

// These have an item for each draft. A report is none until all of its mornings have been played.
pub live progress = @setups.map(setup => @trials.mornings_played(setup))

pub live reports =
  @setups.map(setup => @trials.finished(setup).map(books => Report(plan.targets, books)))

// An edit needn't restart this, since each round goes by the drafts as they then are.
task play_mornings {
  run while screen.shown == :targets and not @unfinished.is_empty()

  while not @unfinished.is_empty() {
    round = @unfinished.map(setup => (setup, @trials.mornings_played(setup) + 1))
    for played in await all_of(round, next => await play(next.0, next.1)) { @trials.add(played) }

    @trials.keep_only(@setups)
  }
}

// A worker's script can't be loaded if the device has gone offline. Then the page does the work
// itself, and takes its input between mornings.
fn play(setup: Setup, morning_number: Int) -> Played {
  if await worker.run(() => Played(setup, morning_number)) is some(played) { return played }
  await sleep(10ms)
  Played(setup, morning_number)
}
