// Why a specimen needs an expert. The queue has them in this order.
pub type Reason =
  // Its species is split, and its locality doesn't choose among the candidates.
  | several_fit
  | none_fits
  | partly_fits
  | no_locality
  | range_unrecorded
  // Its old name leads to no revised one, or does so for only a part of the species.
  | part_unnamed
  | no_successor
  | not_listed
  // An expert has named it, and that name can't be used.
  | name_withdrawn
  | expert_differs
