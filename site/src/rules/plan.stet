// Where each specimen stands, and the labels that follow from that.
import ./areas { is_within }
import ./concordance { Concordance }
import ./doubtful_entries { has_no_doubtful_entry }
import ./fate { Fate, Hold, fate_of, goes_whole_to, leaves_out_no_successor }
import ./localities { may_be_from }
import ./reasons { Reason }
import ./register { Basis, Identification, Register, Specimen, changes_only }
import ./skipping { skips_no_needed_label, was_last_labeled_otherwise }
import ./verdict { verdict_for }

pub type Status =
  | relabeled(Text)
  // The label that it came with has this name already, so its new one is skipped.
  | stands(Text)
  | ready(name: Text, basis: Basis)
  | examine(Reason)
  | wait(Hold)

pub table Stage | label: Str {
  relabeled     | "Relabeled"
  stands        | "Label stands"
  ready         | "Ready to relabel"
  examine       | "For an expert"
  wait          | "Waiting"
}

// `areas` are those that apply to the specimen: its own, or else its wording's.
pub data Case { specimen: Specimen, areas: List<Text>, status: Status }

pub fn Status.stage(self) -> Stage {
  match self {
    :relabeled(_) => :relabeled
    :stands(_) => :stands
    :ready(_, _) => :ready
    :examine(_) => :examine
    :wait(_) => :wait
  }
}

// The name under the revised checklist, if that's settled.
pub fn Status.revised_name(self) -> Text? {
  match self {
    :relabeled(name) | :stands(name) | :ready(name, _) => name
    else => none
  }
}

// Whether the specimen was given a new name that the marks and ranges no longer support.
pub fn Case.is_superseded(self) -> Bool {
  @specimen.latest().basis != :catalog and @status.revised_name() != @specimen.latest().name
}

// An expert's word stands. Any other new label counts only while the marks still lead to its name.
fn status_of(concordance: Concordance, fate: Fate, specimen: Specimen, areas: [Text]) -> Status {
  proved require leaves_out_no_successor(concordance, specimen.old_name(), fate)
  proved require if fate is :whole(heir) {
    goes_whole_to(concordance, specimen.old_name(), heir.name)
  }

  proved require every area: Text {
    areas.has(area) == may_be_from(concordance.localities, specimen, area)
  }

  claim skips_no_needed_label(concordance, specimen, result)
  claim if result.revised_name() is some(name) and specimen.latest().basis != :expert {
    has_no_rival(concordance, specimen, name)
  }

  latest = specimen.latest()
  if latest.basis == :expert {
    if not concordance.revised.has(latest.name) { return :examine(:name_withdrawn) }
    return if specimen.awaits_label {
      :ready(latest.name, :expert)
    } else {
      :relabeled(latest.name)
    }
  }

  // If the catalog has changed the old name since an expert saw it, either of them may be right.
  determined = specimen.expert_name()

  // Though the catalog has had its say since, an expert's label may still be owed, or the pin may
  // have a label from here with another name.
  may_skip = concordance.skips_unchanged
    and not specimen.awaits_label
    and (specimen.name_given_here() else latest.name) == latest.name
  match verdict_for(concordance.area_list, fate, areas) {
    :suggest(name, _) if determined is not none and determined != name => :examine(:expert_differs)
    :suggest(name, _) if latest.basis != :catalog and latest.name == name => :relabeled(name)
    // A name that rests on a range comes from a split, and means less than it did on the old label.
    :suggest(name, :marks) if may_skip and latest.name == name => :stands(name)
    :suggest(name, :marks) => :ready(name, :marks)
    :suggest(name, :range) => :ready(name, :range)
    :examine(reason) => :examine(reason)
    :wait(hold) => :wait(hold)
  }
}

// The name that a specimen is due: an expert's if that's its last, and otherwise the suggested one.
spec fn due_name(concordance: Concordance, specimen: Specimen) -> Text? {
  latest = specimen.latest()
  if latest.basis == :expert {
    return if concordance.revised.has(latest.name) { latest.name } else { none }
  }

  match verdict_for(
    concordance.area_list,
    fate_of(concordance, specimen.old_name()),
    concordance.localities.areas_of(specimen),
  ) {
    :suggest(name, _) if not goes_against_expert(specimen, name) => name
    else => none
  }
}

// Whether the specimen's last identification is a label with this name, pinned here.
spec fn is_pinned_as(specimen: Specimen, name: Str) -> Bool {
  latest = specimen.latest()
  latest.name == name and match latest.basis {
    :catalog => false
    :marks | :range => true
    :expert => not specimen.awaits_label
  }
}

// Whether the specimen came with this name, all of its species keeps it, no label is owed, and
// the last that was pinned here has no other name.
spec fn is_unchanged(concordance: Concordance, specimen: Specimen, name: Str) -> Bool {
  specimen.latest().basis == :catalog
    and specimen.latest().name == name
    and not specimen.awaits_label
    and not was_last_labeled_otherwise(specimen, name)
    and fate_of(concordance, name) is :whole(heir)
    and heir.name == name
}

// A specimen with a name needs a label until that's pinned, unless it's skipped. One without needs
// an expert, unless the manager has still to settle its species and no expert has seen it.
spec fn due_stage(concordance: Concordance, specimen: Specimen) -> Stage {
  if due_name(concordance, specimen) is some(name) {
    if is_pinned_as(specimen, name) { return :relabeled }
    is_skipped = concordance.skips_unchanged and is_unchanged(concordance, specimen, name)
    return if is_skipped { :stands } else { :ready }
  }

  is_held = fate_of(concordance, specimen.old_name()) is :held(_)
  if is_held and specimen.latest().basis != :expert { :wait } else { :examine }
}

spec fn due_basis(concordance: Concordance, specimen: Specimen) -> Basis {
  if specimen.latest().basis == :expert { return :expert }
  if fate_of(concordance, specimen.old_name()) is :split(_) { :range } else { :marks }
}

// Whether the last expert to see the specimen called it something else.
spec fn goes_against_expert(specimen: Specimen, name: Str) -> Bool {
  history = specimen.history
  any at, entry in history {
    entry.basis == :expert
      and entry.name != name
      and every later in at + 1..history.size { history[later].basis != :expert }
  }
}

// Whatever has been marked, loaded or pinned since, no label or move overrules an expert.
pub proof fn no_expert_is_overruled(concordance: Concordance, specimen: Specimen) {
  claim if due_name(concordance, specimen) is some(name) { not goes_against_expert(specimen, name) }
}

spec fn is_due(concordance: Concordance, specimen: Specimen, status: Status) -> Bool {
  status.revised_name() == due_name(concordance, specimen)
    and status.stage() == due_stage(concordance, specimen)
    and if status is :ready(_, basis) { basis == due_basis(concordance, specimen) }
}

spec fn rests_on_no_doubtful_entry(concordance: Concordance, case: Case) -> Bool {
  case.status.revised_name() is none
    or case.specimen.latest().basis == :expert
    or has_no_doubtful_entry(concordance, case.specimen.old_name())
}

// Unless an expert named it, no other candidate is recorded in, inside or around any area that the
// specimen could be from.
pub spec fn passes_over_no_rival(lists: Concordance, case: Case) -> Bool {
  name = case.status.revised_name() else return true
  case.specimen.latest().basis == :expert or has_no_rival(lists, case.specimen, name)
}

spec fn has_no_rival(lists: Concordance, specimen: Specimen, name: Str) -> Bool {
  every mark in lists.marks {
    if mark.pair.from == specimen.old_name()
        and mark.relation != :unrelated
        and mark.pair.to != name
        and lists.revised.get(mark.pair.to) is some(rival) {
      every area: Text {
        not may_be_from(lists.localities, specimen, area) or every entry in rival.range {
          not is_within(lists.area_list, area, entry)
            and not is_within(lists.area_list, entry, area)
        }
      }
    }
  }
}

pub fn assess(concordance: Concordance, specimens: [Specimen]) -> List<Case> {
  claim result.size == specimens.size
  claim every at in 0..specimens.size {
    result[at].specimen == specimens[at]
      and result[at].areas == concordance.localities.areas_of(specimens[at])
      and is_due(concordance, specimens[at], result[at].status)
  }

  claim every case in result { rests_on_no_doubtful_entry(concordance, case) }
  claim every case in result { passes_over_no_rival(concordance, case) }
  claim every case in result {
    skips_no_needed_label(concordance, case.specimen, case.status)
  }

  // A species may have hundreds of specimens, so its fate is worked out once.
  var fates = Map<Text, Fate>(), cases = List<Case>()
  for done, specimen in specimens {
    invariant every known, fate in fates { identical(fate, fate_of(concordance, known)) }
    invariant every known, fate in fates {
      if fate is :whole(_) | :split(_) { has_no_doubtful_entry(concordance, known) }
    }

    invariant every known, fate in fates {
      if fate is :whole(heir) { goes_whole_to(concordance, known, heir.name) }
    }

    invariant every known, fate in fates { leaves_out_no_successor(concordance, known, fate) }
    invariant every case in cases { rests_on_no_doubtful_entry(concordance, case) }
    invariant every case in cases { passes_over_no_rival(concordance, case) }
    invariant every case in cases {
      skips_no_needed_label(concordance, case.specimen, case.status)
    }

    invariant cases.size == done and every at in 0..done {
      cases[at].specimen == specimens[at]
        and cases[at].areas == concordance.localities.areas_of(specimens[at])
        and is_due(concordance, specimens[at], cases[at].status)
    }

    name = specimen.old_name()
    if not fates.has(name) { fates[name] = fate_of(concordance, name) }
    areas = concordance.localities.areas_of(specimen)
    status = status_of(concordance, fates[name], specimen, areas)
    cases.push(Case { specimen, areas, status })
  }

  cases
}

pub data Label { key number: Text, name: Text, basis: Basis }

pub fn labels_to_pin(cases: [Case]) -> List<Label> {
  claim every label in result {
    any case in cases {
      case.specimen.number == label.number and case.status == :ready(label.name, label.basis)
    }
  }

  claim result.size == cases.count(case => case.status.stage() == :ready)
  claim every case in cases {
    if case.status is :ready(name, basis) {
      result.has(Label { number: case.specimen.number, name, basis })
    }
  }

  cases.filter_map(case => {
    :ready(name, basis) = case.status else return none
    Label { number: case.specimen.number, name, basis }
  })
}

pub fn labels_pinned(cases: [Case]) -> List<Label> {
  claim result.size == cases.count(case => case.status.stage() == :relabeled)
  claim every case in cases {
    if case.status is :relabeled(name) {
      any label in result { label.number == case.specimen.number and label.name == name }
    }
  }

  cases.filter_map(case => {
    :relabeled(name) = case.status else return none
    Label { number: case.specimen.number, name, basis: case.specimen.latest().basis }
  })
}

// Records that a label is on its pin. Returns false if it's no longer the label that's due, as when
// it was pinned already, or a mark has changed in another tab.
pub fn pin(edit all: Register, concordance: Concordance, label: Label, by: Str, date: Str) -> Bool {
  claim if result {
    (old all).specimens.get(label.number) is some(was) and due_name(concordance, was) == label.name
  } else {
    identical(all, old all)
  }

  claim if result {
    all.specimens.get(label.number) is some(now) and is_pinned_as(now, label.name)
  }

  // An expert's name is in the history already, and any other goes in with the label's own credit.
  claim if result and (old all).specimens.get(label.number) is some(was) {
    entry = Identification {
      name: label.name,
      basis: label.basis,
      by,
      date,
      source: concordance.revised.title,
    }

    all.specimens.get(label.number) is some(now)
      and now == Specimen { ..was, history: now.history, awaits_label: false }
      and if label.basis == :expert {
        now.history == was.history
      } else {
        now.history == was.history + [entry]
      }
  }

  claim changes_only(old all, all, label.number)
  claim if (old all).specimens.get(label.number) is some(was) {
    result == is_due(concordance, was, :ready(label.name, label.basis))
  }

  specimen = all.specimens.get(label.number) else return false
  fate = fate_of(concordance, specimen.old_name())
  status = status_of(concordance, fate, specimen, concordance.localities.areas_of(specimen))
  if status != :ready(label.name, label.basis) { return false }

  if label.basis != :expert {
    source = concordance.revised.title
    all.identify(label.number, Identification {
      name: label.name,
      basis: label.basis,
      by,
      date,
      source,
    })
  }

  all.pin_label(label.number)
  true
}
