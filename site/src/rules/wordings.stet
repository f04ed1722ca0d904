// The wordings that Places lists, and the areas that it offers for them.
import ./atlas { Atlas }
import ./changes { links_from }
import ./concordance { Concordance }
import ./place_names { place_key }
import ./register { Specimen }

// `areas` is empty until it's settled. The counts are of specimens with no areas of their own.
pub data Wording {
  text: Text,
  areas: List<Text> = [],
  offer: Text? = none,
  count: Int = 0,
  split_count: Int = 0,
}

// The unsettled ones come first, and among those the ones that hold up most specimens of splits.
pub fn wordings_in(concordance: Concordance, atlas: Atlas, specimens: [Specimen]) -> List<Wording> {
  var found = Map<Text, Wording>()
  for key, locality in concordance.localities.settled {
    found[key] = Wording { text: locality.wording, areas: locality.areas }
  }

  offers = areas_by_name(concordance, atlas)
  var splits = Map<Text, Bool>()
  for specimen in specimens {
    if not specimen.areas.is_empty() { continue }
    key = place_key(specimen.place)
    if key.is_empty() { continue }

    name = specimen.old_name()
    if not splits.has(name) { splits[name] = is_split(concordance, name) }
    edit wording =
      found.get_or_insert(key, Wording { text: specimen.place, offer: offers.get(key) })
    wording.count += 1
    if splits[name] { wording.split_count += 1 }
  }

  in_order = found.keys().sorted().map(key => found[key])
  in_order.sorted_by(it => (not it.areas.is_empty(), -it.split_count, -it.count))
}

// A split that has yet to be marked counts too, since its localities will be needed.
fn is_split(concordance: Concordance, name: Str) -> Bool {
  concordance.old_list.has(name)
    and links_from(concordance, name).count(link => link.relation != :unrelated) > 1
}

// Each area that's listed, mapped or in a range, under the key of each of its names.
fn areas_by_name(concordance: Concordance, atlas: Atlas) -> Map<Text, Text> {
  ranged = (concordance.old_list.species + concordance.revised.species).flat_map(it => it.range)
  names = Set.of(ranged + atlas.regions.map(region => region.name) + concordance.area_list.names())
  Map.of(names.keys(), name => (place_key(name), concordance.area_list.main_name(name)))
}
