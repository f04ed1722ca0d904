// Where each specimen stands. due.stet and harms.stet say what can be relied on.
import ./concordance { Concordance }
import ./doubtful_entries { has_no_doubtful_entry }
import ./due { is_due }
import ./fate { Fate, Hold, fate_of, goes_whole_to, leaves_out_no_successor }
import ./harms { has_no_rival, passes_over_no_rival, rests_on_no_doubtful_entry }
import ./localities { may_be_from }
import ./reasons { Reason }
import ./register { Basis, Specimen }
import ./skipping { skips_no_needed_label }
import ./verdict { verdict_for }

pub type Status =
  | relabeled(Text)
  // The label that it came with has this name already, so its new one is skipped.
  | stands(Text)
  | ready(name: Text, basis: Basis)
  | examine(Reason)
  | wait(Hold)

pub table Stage | label: Str {
  relabeled     | "Relabeled"
  stands        | "Label stands"
  ready         | "Ready to relabel"
  examine       | "For an expert"
  wait          | "Waiting"
}

// `areas` are those that apply to the specimen: its own, or else its wording's.
pub data Case { specimen: Specimen, areas: List<Text>, status: Status }

pub fn Status.stage(self) -> Stage {
  match self {
    :relabeled(_) => :relabeled
    :stands(_) => :stands
    :ready(_, _) => :ready
    :examine(_) => :examine
    :wait(_) => :wait
  }
}

// The name under the revised checklist, if that's settled.
pub fn Status.revised_name(self) -> Text? {
  match self {
    :relabeled(name) | :stands(name) | :ready(name, _) => name
    else => none
  }
}

// Whether the specimen was given a new name that the marks and ranges no longer support.
pub fn Case.is_superseded(self) -> Bool {
  @specimen.latest().basis != :catalog and @status.revised_name() != @specimen.latest().name
}

// An expert's word stands. Any other new label counts only while the marks still lead to its name.
pub fn status_of(
  concordance: Concordance,
  fate: Fate,
  specimen: Specimen,
  areas: [Text],
) -> Status {
  proved require leaves_out_no_successor(concordance, specimen.old_name(), fate)
  proved require if fate is :whole(heir) {
    goes_whole_to(concordance, specimen.old_name(), heir.name)
  }

  proved require every area: Text {
    areas.has(area) == may_be_from(concordance.localities, specimen, area)
  }

  claim skips_no_needed_label(concordance, specimen, result)
  claim if result.revised_name() is some(name) and specimen.latest().basis != :expert {
    has_no_rival(concordance, specimen, name)
  }

  latest = specimen.latest()
  if latest.basis == :expert {
    if not concordance.revised.has(latest.name) { return :examine(:name_withdrawn) }
    return if specimen.awaits_label {
      :ready(latest.name, :expert)
    } else {
      :relabeled(latest.name)
    }
  }

  // If the catalog has changed the old name since an expert saw it, either of them may be right.
  determined = specimen.expert_name()

  // Though the catalog has had its say since, an expert's label may still be owed, or the pin may
  // have a label from here with another name.
  may_skip = concordance.skips_unchanged
    and not specimen.awaits_label
    and (specimen.name_given_here() else latest.name) == latest.name
  match verdict_for(concordance.area_list, fate, areas) {
    :suggest(name, _) if determined is not none and determined != name => :examine(:expert_differs)
    :suggest(name, _) if latest.basis != :catalog and latest.name == name => :relabeled(name)
    // A name that rests on a range comes from a split, and means less than it did on the old label.
    :suggest(name, :marks) if may_skip and latest.name == name => :stands(name)
    :suggest(name, :marks) => :ready(name, :marks)
    :suggest(name, :range) => :ready(name, :range)
    :examine(reason) => :examine(reason)
    :wait(hold) => :wait(hold)
  }
}

pub fn assess(concordance: Concordance, specimens: [Specimen]) -> List<Case> {
  claim result.size == specimens.size
  claim every at in 0..specimens.size {
    result[at].specimen == specimens[at]
      and result[at].areas == concordance.localities.areas_of(specimens[at])
      and is_due(concordance, specimens[at], result[at].status)
  }

  claim every case in result { rests_on_no_doubtful_entry(concordance, case) }
  claim every case in result { passes_over_no_rival(concordance, case) }
  claim every case in result {
    skips_no_needed_label(concordance, case.specimen, case.status)
  }

  // A species may have hundreds of specimens, so its fate is worked out once.
  var fates = Map<Text, Fate>(), cases = List<Case>()
  for done, specimen in specimens {
    invariant every known, fate in fates { identical(fate, fate_of(concordance, known)) }
    invariant every known, fate in fates {
      if fate is :whole(_) | :split(_) { has_no_doubtful_entry(concordance, known) }
    }

    invariant every known, fate in fates {
      if fate is :whole(heir) { goes_whole_to(concordance, known, heir.name) }
    }

    invariant every known, fate in fates { leaves_out_no_successor(concordance, known, fate) }
    invariant every case in cases { rests_on_no_doubtful_entry(concordance, case) }
    invariant every case in cases { passes_over_no_rival(concordance, case) }
    invariant every case in cases {
      skips_no_needed_label(concordance, case.specimen, case.status)
    }

    invariant cases.size == done and every at in 0..done {
      cases[at].specimen == specimens[at]
        and cases[at].areas == concordance.localities.areas_of(specimens[at])
        and is_due(concordance, specimens[at], cases[at].status)
    }

    name = specimen.old_name()
    if not fates.has(name) { fates[name] = fate_of(concordance, name) }
    areas = concordance.localities.areas_of(specimen)
    status = status_of(concordance, fates[name], specimen, areas)
    cases.push(Case { specimen, areas, status })
  }

  cases
}
