// What skipping a label can be relied on for.
import ./concordance { Concordance }
import ./fate { goes_whole_to }
import ./moves { destination }
import ./plan { Status, assess }
import ./register { Specimen }

// The harms to avoid are a pin that's left with the wrong name, an expert's work that never reaches
// the pin, and a name that's taken to mean what it did before a split.
pub spec fn skips_no_needed_label(lists: Concordance, specimen: Specimen, status: Status) -> Bool {
  :stands(name) = status else return true
  lists.skips_unchanged
    and specimen.latest().name == name
    and specimen.latest().basis == :catalog
    and not specimen.awaits_label
    and not was_last_labeled_otherwise(specimen, name)
    and goes_whole_to(lists, name, name)
}

// Whether the last identification that was made here has another name. Unless a label is awaited,
// that's the last label that was pinned here.
pub spec fn was_last_labeled_otherwise(specimen: Specimen, name: Str) -> Bool {
  history = specimen.history
  any at, entry in history {
    entry.basis != :catalog
      and entry.name != name
      and every later in at + 1..history.size { history[later].basis == :catalog }
  }
}

// The box turns some specimens from ready to skipped, and changes nobody's name or drawer.
pub proof fn the_box_changes_only_labels(lists: Concordance, specimens: [Specimen]) {
  spec unticked = assess(Concordance { ..lists, skips_unchanged: false }, specimens)
  spec ticked = assess(Concordance { ..lists, skips_unchanged: true }, specimens)

  claim every at in 0..specimens.size {
    (was, now) = (unticked[at], ticked[at])
    now.specimen == was.specimen
      and now.status.revised_name() == was.status.revised_name()
      and destination(lists.revised, now) == destination(lists.revised, was)
      and (now.status.stage() != :ready or now.status == was.status)
      and (now.status.stage() == was.status.stage()
        or (was.status.stage() == :ready and now.status.stage() == :stands))
  }
}
