// The wordings of localities that the manager has settled, each once for all of its specimens.
import json { Json }
import ./place_names { place_key }
import ./register { Specimen }

pub data Locality { wording: Text, areas: List<Text> }

// Each is kept under its wording's `place_key`.
pub type Localities { pub readonly settled: Map<Text, Locality> = Map() }
  // A blank locality is never settled.
  claim every key, locality in @settled { key != "" and not locality.areas.is_empty() }

pub Localities is Json

pub fn Localities.new() -> Localities { Localities {} }

pub fn Localities.get(self, wording: Str) -> Locality? {
  claim result == @settled.get(place_key(wording))

  if @settled.is_empty() { none } else { @settled.get(place_key(wording)) }
}

// This is empty if the wording isn't settled.
pub fn Localities.areas_for(self, wording: Str) -> List<Text> { @get(wording)?.areas else [] }

// The areas that a specimen counts as having, in every rule about names.
pub fn Localities.areas_of(self, specimen: Specimen) -> List<Text> {
  claim every area: Text { result.has(area) == may_be_from(self, specimen, area) }

  if specimen.areas.is_empty() { @areas_for(specimen.place) } else { specimen.areas }
}

// A specimen's own areas always win.
pub spec fn may_be_from(list: Localities, specimen: Specimen, area: Str) -> Bool {
  if specimen.areas.size > 0 { return specimen.areas.has(area) }
  list.get(specimen.place) is some(locality) and locality.areas.has(area)
}

// With no areas, this leaves the wording unsettled.
pub fn Localities.settle(edit self, wording: Str, areas: [Text]) {
  spec own = place_key(wording)
  claim every key: Text { key == own or @settled.get(key) == (old @settled).get(key) }
  claim @settled.get(own)
    == if own == "" or areas.is_empty() { none } else { some(Locality { wording, areas }) }

  key = place_key(wording)
  if key.is_empty() or areas.is_empty() {
    _ = @settled.swap_remove(key)
  } else {
    @settled[key] = Locality { wording, areas }
  }
}

// A wording that has been settled since it was offered an area stays as it is.
pub fn Localities.take_offers(edit self, offers: [Locality]) {
  claim every key, was in old @settled { @settled.get(key) == was }
  claim every key, now in @settled { (old @settled).has(key) or offers.has(now) }

  for offer in offers {
    if not @settled.has(place_key(offer.wording)) { @settle(offer.wording, offer.areas) }
  }
}
