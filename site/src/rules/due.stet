// What each specimen is due. This is the specification that plan.stet and labels.stet are proved
// against, and none of it runs.
import ./concordance { Concordance }
import ./fate { fate_of }
import ./plan { Stage, Status }
import ./register { Basis, Specimen }
import ./skipping { was_last_labeled_otherwise }
import ./verdict { verdict_for }

pub spec fn is_due(concordance: Concordance, specimen: Specimen, status: Status) -> Bool {
  status.revised_name() == due_name(concordance, specimen)
    and status.stage() == due_stage(concordance, specimen)
    and if status is :ready(_, basis) { basis == due_basis(concordance, specimen) }
}

// The name that a specimen is due: an expert's if that's its last, and otherwise the suggested one.
pub spec fn due_name(concordance: Concordance, specimen: Specimen) -> Text? {
  latest = specimen.latest()
  if latest.basis == :expert {
    return if concordance.revised.has(latest.name) { latest.name } else { none }
  }

  match verdict_for(
    concordance.area_list,
    fate_of(concordance, specimen.old_name()),
    concordance.localities.areas_of(specimen),
  ) {
    :suggest(name, _) if not goes_against_expert(specimen, name) => name
    else => none
  }
}

// A specimen with a name needs a label until that's pinned, unless it's skipped. One without needs
// an expert, unless the manager has still to settle its species and no expert has seen it.
spec fn due_stage(concordance: Concordance, specimen: Specimen) -> Stage {
  if due_name(concordance, specimen) is some(name) {
    if is_pinned_as(specimen, name) { return :relabeled }
    is_skipped = concordance.skips_unchanged and is_unchanged(concordance, specimen, name)
    return if is_skipped { :stands } else { :ready }
  }

  is_held = fate_of(concordance, specimen.old_name()) is :held(_)
  if is_held and specimen.latest().basis != :expert { :wait } else { :examine }
}

spec fn due_basis(concordance: Concordance, specimen: Specimen) -> Basis {
  if specimen.latest().basis == :expert { return :expert }
  if fate_of(concordance, specimen.old_name()) is :split(_) { :range } else { :marks }
}

// Whether the specimen's last identification is a label with this name, pinned here.
pub spec fn is_pinned_as(specimen: Specimen, name: Str) -> Bool {
  latest = specimen.latest()
  latest.name == name and match latest.basis {
    :catalog => false
    :marks | :range => true
    :expert => not specimen.awaits_label
  }
}

// Whether the specimen came with this name, all of its species keeps it, no label is owed, and
// the last that was pinned here has no other name.
spec fn is_unchanged(concordance: Concordance, specimen: Specimen, name: Str) -> Bool {
  specimen.latest().basis == :catalog
    and specimen.latest().name == name
    and not specimen.awaits_label
    and not was_last_labeled_otherwise(specimen, name)
    and fate_of(concordance, name) is :whole(heir)
    and heir.name == name
}

// Whether the last expert to see the specimen called it something else.
spec fn goes_against_expert(specimen: Specimen, name: Str) -> Bool {
  history = specimen.history
  any at, entry in history {
    entry.basis == :expert
      and entry.name != name
      and every later in at + 1..history.size { history[later].basis != :expert }
  }
}

// Whatever has been marked, loaded or pinned since, no label or move overrules an expert.
pub proof fn no_expert_is_overruled(concordance: Concordance, specimen: Specimen) {
  claim if due_name(concordance, specimen) is some(name) { not goes_against_expert(specimen, name) }
}
