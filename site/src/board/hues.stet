// Each group has a color, which its wires share.
import ../desk
import ../rules/plan { StageId }

const hue_count = 6

live groups = desk.plan.stages.filter((_, stage) => not stage.is_match()).keys()

// A number from 1 to 6, or 0 for a match.
pub fn of(id: StageId) -> Int {
  if @groups.find(id) is some(at) { at % hue_count + 1 } else { 0 }
}
