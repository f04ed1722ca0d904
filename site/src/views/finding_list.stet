// What the check of one species' marks has found, in words.
import ../rules/checklist { Species }
import ../rules/findings { Finding }
import ../rules/marks { Mark }
import ../state

pub view FindingList(species: Species) {
  live findings = state.findings.get(species.name) else []

  for at, finding in @findings key at {
    is_fault = finding.is_fault()
    <div
      class="finding alert"
      class.danger={is_fault}
      class.warning={not is_fault}
      role={if is_fault { "alert" }}
    >
      <p><Sentence finding={finding}/></p>
    </div>
  }
  <AcceptButtons findings={@findings}/>
}

// Two candidates may share an entry, which needs only one button.
view AcceptButtons(findings: List<Finding>) {
  live doubtful = Set.of(findings.flat_map(finding => finding.doubtful_entries())).keys()

  if @doubtful.is_empty() { return }
  <div class="accept row">
    <small class="muted">
      "An entry that you accept is an area of its own, throughout the project, and takes in no other. If it lies in one, has parts or is another name for one, list it under Places instead."
    </small>
    for entry in @doubtful {
      <button class="small" on.click={state.accept_areas([entry])}>"Accept “{entry}”"</button>
    }
    if @doubtful.size > 1 {
      <button class="small" on.click={state.accept_areas(@doubtful)}>
        "Accept all {@doubtful.size}"
      </button>
    }
  </div>
}

view Sentence(finding: Finding) {
  match finding {
    :contradiction(first, second) => <Contradiction first={first} second={second}/>
    :against_synonym(mark) => <span>
      "The synonyms say that only part of this species is "
      <i>{mark.pair.to}</i>
      ", so it can't be {mark.relation.name}. Try broader or overlapping."
    </span>
    :missing_species(name) => <span>
      <i>{name}</i>" isn't in the revised checklist. Correct the file, or mark it as unrelated."
    </span>
    :synonym_overruled(name) => <span>
      "You've set aside "<i>{name}</i>", though it's a stated synonym."
    </span>
    :range_lost(
      areas
    ) => "The old range takes in {areas.join(", ")}, where none of its successors is recorded. Was another part split off?"
    :range_gained(name, areas) => <span>
      <i>{name}</i>
      " is recorded in {areas.join(", ")}, where the old species wasn't. Is that a new record, a misspelling or a merger?"
    </span>
    :newcomer(name) => <span>
      <i>{name}</i>" is new, and nothing leads to it. If it was split from this species, link it."
    </span>
    :doubtful_range(name, entries) => <DoubtfulRange name={name} entries={entries}/>
    :unused_synonym(synonym) => <span>
      "The synonym “{synonym.pair.from}”, which is "<i>{synonym.pair.to}</i>
      if synonym.is_in_part { " in part" }
      ", isn't used, since the old checklist doesn't have that name. If it means this species, correct the file of synonyms."
    </span>
  }
}

view DoubtfulRange(name: Str, entries: List<Text>) {
  quoted = entries.map(entry => "“{entry}”").join(", ")

  <span>
    "The range of "<i>{name}</i>
    " has {quoted}, which you've neither listed under Places nor accepted. If a word means “no value”, take it out of the range. If a name was cut at a comma, respell it without one in each file. If an entry takes in any of your areas, put those in the range instead. Otherwise list or accept {if entries.size == 1 { "it" } else { "them" }}."
  </span>
}

view Contradiction(first: Mark, second: Mark) {
  shares_old = first.pair.from == second.pair.from
  is_first_whole = if shares_old {
    first.relation.takes_all_of_old()
  } else {
    first.relation.takes_all_of_revised()
  }

  (whole, other) = if is_first_whole {
    (first.pair, second.pair)
  } else {
    (second.pair, first.pair)
  }

  <strong>"Two marks can't both be true. "</strong>
  if shares_old {
    <span>
      "If all of the old "
      <i>{whole.from}</i>
      " is now "
      <i>{whole.to}</i>
      ", none of it can be "
      <i>{other.to}</i>"."
    </span>
  } else {
    <span>
      "If all of the revised "
      <i>{whole.to}</i>
      " used to be "
      <i>{whole.from}</i>
      ", none of it can have been "
      <i>{other.from}</i>"."
    </span>
  }
}
