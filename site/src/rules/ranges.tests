const northern = Species { name: "northern", range: ["Fells", "Vale"] }
const southern = Species { name: "southern", range: ["Vale", "Downs", "Dunes"] }

test "a locality inside one range chooses that species, even if it's vague" {
  expect choose([northern, southern], ["Fells"]) == :only(northern)
  expect choose([northern, southern], ["Dunes", "Downs"]) == :only(southern)
}

test "a locality that touches two ranges chooses neither" {
  expect choose([northern, southern], ["Vale"]) == :doubt(:several_fit)
  expect choose([northern, southern], ["Fells", "Downs"]) == :doubt(:several_fit)
}

test "a locality that may be outside every range chooses nothing" {
  expect choose([northern, southern], ["Islet"]) == :doubt(:none_fits)
  expect choose([northern, southern], ["Fells", "Islet"]) == :doubt(:partly_fits)
  expect choose([northern, southern], []) == :doubt(:no_locality)
}

test "a candidate with no recorded range can't be ruled out" {
  expect choose([northern, Species { name: "cryptic" }], ["Fells"]) == :doubt(:range_unrecorded)
}
