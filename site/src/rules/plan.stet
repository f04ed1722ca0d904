// Where each specimen stands. due.stet and harms.stet say what can be relied on.
import ./concordance { Concordance }
import ./due { is_due }
import ./fate { Fate, Hold, fate_of, is_well_founded }
import ./harms { does_no_harm }
import ./localities { may_be_from }
import ./reasons { Reason }
import ./register { Basis, Specimen }
import ./verdict { Grounds, verdict_for }

pub type Status =
  | relabeled(Text)
  // The label that it came with has this name already, so its new one is skipped.
  | stands(Text)
  | ready(name: Text, basis: Basis)
  | examine(Reason)
  | wait(Hold)

pub table Stage | label: Str {
  relabeled     | "Relabeled"
  stands        | "Label stands"
  ready         | "Ready to relabel"
  examine       | "For an expert"
  wait          | "Waiting"
}

// `areas` are those that apply to the specimen: its own, or else its wording's.
pub data Case { specimen: Specimen, areas: List<Text>, status: Status }

pub fn Status.stage(self) -> Stage {
  match self {
    :relabeled(_) => :relabeled
    :stands(_) => :stands
    :ready(_, _) => :ready
    :examine(_) => :examine
    :wait(_) => :wait
  }
}

// The name under the revised checklist, if that's settled.
pub fn Status.revised_name(self) -> Text? {
  match self {
    :relabeled(name) | :stands(name) | :ready(name, _) => name
    else => none
  }
}

// Whether the specimen was given a new name that the marks and ranges no longer support.
pub fn Case.is_superseded(self) -> Bool {
  @specimen.latest().basis != :catalog and @status.revised_name() != @specimen.latest().name
}

pub fn assess(concordance: Concordance, specimens: [Specimen]) -> List<Case> {
  claim result.size == specimens.size
  claim every at in 0..specimens.size {
    result[at].specimen == specimens[at]
      and result[at].areas == concordance.localities.areas_of(specimens[at])
      and is_due(concordance, specimens[at], result[at].status)
  }

  claim every case in result { does_no_harm(concordance, case.specimen, case.status) }

  fates = fates_of(concordance, specimens)
  specimens.map(specimen => {
    areas = concordance.localities.areas_of(specimen)
    status = status_of(concordance, fates[specimen.old_name()], specimen, areas)
    Case { specimen, areas, status }
  })
}

// A species may have hundreds of specimens, so its fate is worked out once.
fn fates_of(concordance: Concordance, specimens: [Specimen]) -> Map<Text, Fate> {
  claim every specimen in specimens { result.has(specimen.old_name()) }
  claim every name, fate in result {
    identical(fate, fate_of(concordance, name)) and is_well_founded(concordance, name, fate)
  }

  var fates = Map<Text, Fate>()
  for specimen in specimens {
    name = specimen.old_name()
    if not fates.has(name) { fates[name] = fate_of(concordance, name) }
  }

  fates
}

// An expert's word stands. Any other name comes from the fate of the specimen's old species, and
// from the areas that apply to it.
pub fn status_of(
  concordance: Concordance,
  fate: Fate,
  specimen: Specimen,
  areas: [Text],
) -> Status {
  proved require identical(fate, fate_of(concordance, specimen.old_name()))
  proved require is_well_founded(concordance, specimen.old_name(), fate)
  proved require areas == concordance.localities.areas_of(specimen)
  proved require every area: Text {
    areas.has(area) == may_be_from(concordance.localities, specimen, area)
  }

  claim is_due(concordance, specimen, result)
  claim does_no_harm(concordance, specimen, result)

  if specimen.latest().basis == :expert { return status_if_determined(concordance, specimen) }

  match verdict_for(concordance.area_list, fate, areas) {
    :suggest(name, grounds) => status_if_suggested(concordance, specimen, name, grounds)
    :examine(reason) => :examine(reason)
    :wait(hold) => :wait(hold)
  }
}

fn status_if_determined(concordance: Concordance, specimen: Specimen) -> Status {
  name = specimen.latest().name
  if not concordance.revised.has(name) { return :examine(:name_withdrawn) }
  if specimen.awaits_label { :ready(name, :expert) } else { :relabeled(name) }
}

fn status_if_suggested(
  concordance: Concordance,
  specimen: Specimen,
  name: Str,
  grounds: Grounds,
) -> Status {
  // The catalog has changed the old name since an expert saw it, and either of them may be right.
  if specimen.expert_name() is some(determined) and determined != name {
    return :examine(:expert_differs)
  }

  // A label that was pinned here counts only while the marks still lead to its name.
  latest = specimen.latest()
  if latest.basis != :catalog and latest.name == name { return :relabeled(name) }

  match grounds {
    // This comes from a split, so even the same name means less than it did on the old label.
    :range => :ready(name, :range)
    :marks if concordance.skips_unchanged and pin_already_says(specimen, name) => :stands(name)
    :marks => :ready(name, :marks)
  }
}

// The catalog's last identification is taken to be on the pin. But an expert's label from before it
// may still be owed, or one may have been pinned here with another name.
fn pin_already_says(specimen: Specimen, name: Str) -> Bool {
  if specimen.latest().name != name or specimen.awaits_label { return false }
  pinned_here = specimen.name_given_here() else return true
  pinned_here == name
}
