// All that the supervisor has set up: the drafts, the morning that they're tried on, and the
// targets that they're judged against.
import json { Json }
import ./drafts { Draft }
import ./mornings { MorningKind }
import ./people { Agent }
import ./targets { Target, Targets, most_targets, usual_targets }
import ./team { usual_team }

// The comparison replays every draft, so more than this would make it slow and hard to read.
pub const most_drafts = 6

pub data Workspace {
  drafts: List<Draft> = drafts.examples,
  chosen: Size = 0,
  morning_kind: MorningKind = :ordinary,
  morning_number: Int = 1,
  team: List<Agent> = usual_team,
  targets: Targets = usual_targets,
} where chosen < drafts.size <= most_drafts and team.size > 0

// These are the names in the workspaces that people have saved, so they have to stay.
pub Workspace is Json {
  morning_kind as "morning"
  morning_number as "seed"
}

pub fn Workspace.draft(self) -> edit Draft { @drafts[@chosen] }

pub fn Workspace.choose(edit self, place: Size) {
  if place < @drafts.size { @chosen = place }
}

// Whether they differ in nothing but which draft is chosen.
pub fn Workspace.has_same_work(self, other: Workspace) -> Bool {
  Workspace { ..self, chosen: 0 } == Workspace { ..other, chosen: 0 }
}

pub fn Workspace.copy_draft(edit self) {
  claim @morning_kind == old @morning_kind and @morning_number == old @morning_number
  claim @team == old @team and @targets == old @targets
  claim @drafts.size == min(old @drafts.size + 1, most_drafts)
  claim @drafts[..old @drafts.size] == old @drafts
  claim if old @drafts.size < most_drafts {
    @chosen == old @drafts.size
      and @drafts[@chosen] == Draft { ..(old @drafts)[old @chosen], name: @drafts[@chosen].name }
  }

  if @drafts.size == most_drafts { return }
  twin = Draft { ..@draft(), name: "{@draft().name} (copy)" }
  @drafts.push(twin)
  @chosen = @drafts.size - 1
}

pub fn Workspace.rename_draft(edit self, place: Size, name: Str) {
  require place < @drafts.size
  claim @morning_kind == old @morning_kind and @morning_number == old @morning_number
  claim @team == old @team and @targets == old @targets
  claim @chosen == old @chosen and @drafts.size == old @drafts.size
  claim every at, was in old @drafts {
    @drafts[at] == if at == place { Draft { ..was, name } } else { was }
  }

  @drafts[place].name = name
}

// The last draft can't be deleted.
pub fn Workspace.delete_draft(edit self, place: Size) {
  require place < @drafts.size
  claim @morning_kind == old @morning_kind and @morning_number == old @morning_number
  claim @team == old @team and @targets == old @targets
  claim if old @drafts.size == 1 { @drafts == old @drafts }
  claim if old @drafts.size > 1 {
    @drafts == (old @drafts)[..place] + (old @drafts)[place + 1..]
  }

  // If another draft was chosen, it still is.
  claim if place != old @chosen { @drafts[@chosen] == (old @drafts)[old @chosen] }

  if @drafts.size == 1 { return }
  if @chosen > place or @chosen == @drafts.size - 1 { @chosen -= 1 }
  @drafts.remove(place)
}

pub fn Workspace.add_target(edit self, target: Target) {
  spec before = old @targets
  claim self == Workspace { ..old self, targets: @targets }
  claim @targets == if before.size < 8 { before + [target] } else { before }

  if @targets.size < most_targets { @targets.push(target) }
}

// A place that's out of range is ignored, since another tab may have just removed the target.
pub fn Workspace.set_target(edit self, place: Size, target: Target) {
  claim self == Workspace { ..old self, targets: @targets }
  claim @targets.size == old @targets.size
  claim every at, was in old @targets {
    @targets[at] == if at == place { target } else { was }
  }

  if place < @targets.size { @targets[place] = target }
}

pub fn Workspace.remove_target(edit self, place: Size) {
  spec before = old @targets
  claim self == Workspace { ..old self, targets: @targets }
  claim @targets == if place < before.size { before[..place] + before[place + 1..] } else { before }

  if place < @targets.size { @targets.remove(place) }
}

// Goes to another version, and chooses the draft that this changes so that the change can be seen.
pub fn Workspace.restore(edit self, version: Workspace) {
  claim @drafts == version.drafts and @team == version.team and @targets == version.targets
  claim @morning_kind == version.morning_kind and @morning_number == version.morning_number

  var shown = @chosen
  for place, draft in reverse version.drafts {
    if @drafts.get(place) != draft { shown = place }
  }

  self = version
  @choose(shown)
}
