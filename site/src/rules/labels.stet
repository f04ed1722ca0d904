// The labels that follow from where each specimen stands, and recording one as pinned.
import ./concordance { Concordance }
import ./due { due_name, is_due, is_pinned_as }
import ./fate { fate_of }
import ./plan { Case, status_of }
import ./register { Basis, Identification, Register, Specimen, changes_only }

pub data Label { key number: Text, name: Text, basis: Basis }

pub fn labels_to_pin(cases: [Case]) -> List<Label> {
  claim every label in result {
    any case in cases {
      case.specimen.number == label.number and case.status == :ready(label.name, label.basis)
    }
  }

  claim result.size == cases.count(case => case.status.stage() == :ready)
  claim every case in cases {
    if case.status is :ready(name, basis) {
      result.has(Label { number: case.specimen.number, name, basis })
    }
  }

  cases.filter_map(case => {
    :ready(name, basis) = case.status else return none
    Label { number: case.specimen.number, name, basis }
  })
}

pub fn labels_pinned(cases: [Case]) -> List<Label> {
  claim result.size == cases.count(case => case.status.stage() == :relabeled)
  claim every case in cases {
    if case.status is :relabeled(name) {
      any label in result { label.number == case.specimen.number and label.name == name }
    }
  }

  cases.filter_map(case => {
    :relabeled(name) = case.status else return none
    Label { number: case.specimen.number, name, basis: case.specimen.latest().basis }
  })
}

// Records that a label is on its pin. Returns false if it's no longer the label that's due, as when
// it was pinned already, or a mark has changed in another tab.
pub fn pin(edit all: Register, concordance: Concordance, label: Label, by: Str, date: Str) -> Bool {
  claim if result {
    (old all).specimens.get(label.number) is some(was) and due_name(concordance, was) == label.name
  } else {
    identical(all, old all)
  }

  claim if result {
    all.specimens.get(label.number) is some(now) and is_pinned_as(now, label.name)
  }

  // An expert's name is in the history already, and any other goes in with the label's own credit.
  claim if result and (old all).specimens.get(label.number) is some(was) {
    entry = Identification {
      name: label.name,
      basis: label.basis,
      by,
      date,
      source: concordance.revised.title,
    }

    all.specimens.get(label.number) is some(now)
      and now == Specimen { ..was, history: now.history, awaits_label: false }
      and if label.basis == :expert {
        now.history == was.history
      } else {
        now.history == was.history + [entry]
      }
  }

  claim changes_only(old all, all, label.number)
  claim if (old all).specimens.get(label.number) is some(was) {
    result == is_due(concordance, was, :ready(label.name, label.basis))
  }

  specimen = all.specimens.get(label.number) else return false
  fate = fate_of(concordance, specimen.old_name())
  status = status_of(concordance, fate, specimen, concordance.localities.areas_of(specimen))
  if status != :ready(label.name, label.basis) { return false }

  if label.basis != :expert {
    source = concordance.revised.title
    all.identify(label.number, Identification {
      name: label.name,
      basis: label.basis,
      by,
      date,
      source,
    })
  }

  all.pin_label(label.number)
  true
}
