import ./areas { Area, list_of }

const northern = Species { name: "northern", range: ["Fells", "Vale"] }
const southern = Species { name: "southern", range: ["Vale", "Downs", "Dunes"] }

test "a locality inside one range chooses that species, even if it's vague" {
  expect choose(AreaList(), [northern, southern], ["Fells"]) == :only(northern)
  expect choose(AreaList(), [northern, southern], ["Dunes", "Downs"]) == :only(southern)
}

test "a locality that touches two ranges chooses neither" {
  expect choose(AreaList(), [northern, southern], ["Vale"]) == :undecided(:several_fit)
  expect choose(AreaList(), [northern, southern], ["Fells", "Downs"]) == :undecided(:several_fit)
}

test "a locality that may be outside every range chooses nothing" {
  expect choose(AreaList(), [northern, southern], ["Islet"]) == :undecided(:none_fits)
  expect choose(AreaList(), [northern, southern], ["Fells", "Islet"]) == :undecided(:partly_fits)
  expect choose(AreaList(), [northern, southern], []) == :undecided(:no_locality)
}

test "a candidate with no recorded range can't be ruled out" {
  expect choose(AreaList(), [northern, Species { name: "cryptic" }], ["Fells"])
    == :undecided(:range_unrecorded)
}

fn nested() -> AreaList {
  list_of([
    Area { name: "Tarn", lies_in: "Fells", other_names: ["Mere"] },
    Area { name: "Vale", lies_in: "Lowlands" },
    Area { name: "Dunes", lies_in: "Coast" },
  ])
}

test "a species is recorded throughout the areas inside its range, by any name" {
  expect choose(nested(), [northern, southern], [each("Tarn", "Mere")]) == :only(northern)
}

test "a species isn't ruled out of an area that's around or inside its range" {
  of_tarn = Species { name: "of tarn", range: ["Mere"] }
  expect choose(nested(), [northern, of_tarn], [each("Tarn", "Fells")]) == :undecided(:several_fit)
  expect choose(nested(), [northern, southern], ["Lowlands"]) == :undecided(:several_fit)
}

test "an area's only listed part isn't the whole of it" {
  expect choose(nested(), [northern, southern], ["Coast"]) == :undecided(:partly_fits)
}
