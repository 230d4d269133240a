// All that the supervisor has set up: the drafts, and the morning that they're tried on.
import ./drafts { Draft }
import ./mornings { Morning }
import ./people { Agent }
import ./team { usual_team }

pub data Workspace {
  drafts: List<Draft> = drafts.examples,
  chosen: Size = 0,
  morning: Morning = :ordinary,
  seed: Int = 1,
  team: List<Agent> = usual_team,
} where chosen < drafts.size

pub fn Workspace.draft(self) -> edit Draft { @drafts[@chosen] }

pub fn Workspace.choose(edit self, place: Size) {
  if place < @drafts.size { @chosen = place }
}
