// The words for a specimen's status and for places, which the screens and the files share.
import ./rules/areas { Clash }
import ./rules/plan { Status }
import ./rules/reasons { Reason }
import ./rules/register { Specimen }

pub table title_of(reason: Reason) -> Str {
  :several_fit      => "More than one species fits"
  :none_fits        => "Outside every recorded range"
  :partly_fits      => "Locality too vague"
  :no_locality      => "No usable locality"
  :range_unrecorded => "A candidate has no recorded range"
  :part_unnamed     => "Part of the species has no revised name"
  :no_successor     => "No successor in the revised checklist"
  :not_listed       => "Name isn't in the old checklist"
  :name_withdrawn   => "The expert's name has left the checklist"
  :expert_differs   => "An expert gave it another name"
}

pub table explanation_of(reason: Reason) -> Str {
  :several_fit      => "The locality touches the ranges of two or more candidates, so only the beetle itself can tell."
  :none_fits        => "No candidate is recorded there. This may be a new record, or a mistaken label."
  :partly_fits      => "One candidate is recorded in part of the locality, and none in the rest of it."
  :no_locality      => "The species was split, and the label can't be placed in any area."
  :range_unrecorded => "A species with no recorded range could live anywhere, so it can't be ruled out."
  :part_unnamed     => "The marks account for only a part of the old species, and this may not belong to it."
  :no_successor     => "No revised species is linked to the old name."
  :not_listed       => "Without an entry in the old checklist, there's no telling what the name meant."
  :name_withdrawn   => "It was determined as a species that the revised checklist no longer has."
  :expert_differs   => "The catalog has since changed its old name, which now leads to a different species from the expert's."
}

pub fn caption_for(status: Status) -> Text {
  match status {
    :relabeled(_) => "Relabeled"
    :stands(_) => "Label stands"
    :ready(_, basis) => "Named {basis.label}"
    :examine(reason) => title_of(reason)
    :wait(:doubtful_range) => "Waiting on a range"
    :wait(_) => "Waiting on marks"
  }
}

// The label's own words, and then the areas that they could mean.
pub fn locality_of(specimen: Specimen, applying: [Text]) -> Text {
  areas = applying.join(" or ")
  if specimen.place.is_empty() {
    return if areas.is_empty() { "No locality" } else { areas }
  }

  if areas.is_empty() { specimen.place } else { "{specimen.place} ({areas})" }
}

pub fn refusal_for(clash: Clash) -> Text {
  match clash {
    :inside_itself(ring) => "{ring[0]} would lie inside itself: {ring.join(" in ")} in {ring[0]}."
    :in_two(name, first, second) => "{name} would lie directly in both {first} and {second}."
    :shared_name(name, first, second) => "“{name}” would mean both {first} and {second}."
  }
}

// "det." is how a label says "determined by".
pub fn credit(by: Str, date: Str) -> Text {
  parts = [by, date].filter(part => not part.is_empty())
  if parts.is_empty() { "" } else { "det. {parts.join(", ")}" }
}
