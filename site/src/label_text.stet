// What's written on a new label.
import ./project { Project }
import ./rules/labels { Label }

// `by` and `year` say who made the identification and when, and `source` is the checklist that it
// follows.
pub data LabelText {
  label: Label,
  author: Text,
  source: Text,
  old_name: Text,
  by: Text,
  year: Text,
}

// An identification that's already in the register keeps its own credit. One that's only suggested
// is credited to the manager, today.
pub fn text_for(current: Project, label: Label, manager: Str, today: Str) -> LabelText {
  claim result.label == label
  claim if current.register.specimens.get(label.number) is some(held) {
    result.old_name == held.old_name()
      and (result.by, result.source)
        == if held.latest().name == label.name and held.latest().basis != :catalog {
          (held.latest().by, held.latest().source)
        } else {
          (manager, current.concordance.revised.title)
        }
  }

  specimen = current.register.specimens[label.number]
  revised = current.concordance.revised
  latest = specimen.latest()
  is_recorded = latest.basis != :catalog and latest.name == label.name
  date = if is_recorded { latest.date } else { today }

  LabelText {
    label,
    author: revised.get(label.name)?.author else "",
    source: if is_recorded { latest.source } else { revised.title },
    old_name: specimen.old_name(),
    by: if is_recorded { latest.by } else { manager },
    year: date.cut('-').0,
  }
}
