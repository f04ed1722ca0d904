// What has become of each specimen of a project.
import ../../phrases { caption_for }
import ../../project { Project }
import ../../rules/plan { Status }

pub const as_alba = Status.ready("Bembex alba", :range)
pub const as_nigra = Status.ready("Bembex nigra", :range)

pub const several = "More than one species fits"
pub const vague = "Locality too vague"
pub const unplaced = "No usable locality"
pub const outside = "Outside every recorded range"
pub const waiting = "Waiting on a range"

pub fn statuses(current: Project) -> List<Status> { current.cases().map(case => case.status) }

// Each specimen's epithet, or else the reason that it has none.
pub fn outcomes(current: Project) -> List<Text> {
  current.cases().map(case => {
    (case.status.revised_name() else caption_for(case.status)).replace("Bembex ", "")
  })
}
