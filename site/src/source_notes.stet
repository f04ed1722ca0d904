// What the page says about each kind of file.
import ./project { Project, Source }
import ./rules/register { Register }

pub data FileForm {
  title: Text,
  advice: Text,
  required: List<Text>,
  optional: List<Text> = [],
  example_name: Text,
}

pub fn form_of(source: Source) -> FileForm {
  match source {
    :old_list => FileForm {
      title: "Old checklist",
      advice: "A CSV file of the species that the drawers follow now. Its ranges are used only to query your marks.",
      required: ["name"],
      optional: ["author", "range"],
      example_name: "Harcourt 1968.csv",
    }
    :revised => FileForm {
      title: "Revised checklist",
      advice: "A CSV file of the species as they now stand. A range is a list of areas, such as “Eastwood; Alder Vale”. Leave it blank if it isn't known.",
      required: ["name"],
      optional: ["author", "range", "drawer"],
      example_name: "Okafor & Lind 2026.csv",
    }
    :synonyms => FileForm {
      title: "Stated synonyms",
      advice: "A CSV file of the old names that the revision puts under each of its own. Write “yes” where it says in part, or pro parte.",
      required: ["old name", "revised name"],
      optional: ["in part"],
      example_name: "synonyms.csv",
    }
    :specimens => FileForm {
      title: "Specimens",
      advice: "A CSV file with each specimen's old name, and every area that its label could mean. Use the ranges' areas, or any that are listed under Places, or leave them blank and settle the locality there. You're asked before a row overwrites a specimen. A number that's already here keeps its drawer, if it has one, and its identifications, and any areas that you've set here until its row gives a different locality or areas.",
      required: ["number", "name"],
      optional: [
        "locality",
        "areas",
        "collected",
        "drawer",
        "identified by",
        "identified on",
        "note",
        "earlier identifications",
      ],
      example_name: "specimens.csv",
    }
    :map => FileForm {
      title: "Map",
      advice: "If you'd like a map, a GeoJSON file with a named polygon for each area. It's only drawn, and decides nothing.",
      required: ["name"],
      example_name: "orrin.geojson",
    }
    :areas => FileForm {
      title: "Areas",
      advice: "A CSV file of areas, each with the one that it lies in and any other names. It replaces the list under Places, and you're asked before an area is changed or dropped.",
      required: ["area"],
      optional: ["lies in", "also called"],
      example_name: "areas.csv",
    }
    :localities => FileForm {
      title: "Localities",
      advice: "A CSV file of the wordings on labels, each with every area that it could mean, or none to leave it unsettled. It replaces the list under Places, and you're asked before a settled wording is changed or dropped.",
      required: ["locality"],
      optional: ["areas"],
      example_name: "localities.csv",
    }
  }
}

pub fn summary_of(current: Project, source: Source) -> Text {
  match source {
    :old_list => "{current.concordance.old_list.species.size} species"
    :revised => "{current.concordance.revised.species.size} species"
    :synonyms => current.concordance.synonyms.size.with_noun("synonym", "synonyms")
    :specimens => current.register.specimens.size.with_noun("specimen", "specimens")
    :map => current.atlas.regions.size.with_noun("area", "areas")
    :areas => current.concordance.area_list.areas.size.with_noun("area", "areas")
    :localities => "{current.concordance.localities.settled.size.with_commas()} settled"
  }
}

// Points out the names that match nothing in the other files, which are often misspellings.
pub fn warning_for(current: Project, source: Source) -> Text? {
  lists = current.concordance
  match source {
    :synonyms => listing(
      "These aren't in the old checklist, so their synonyms aren't used",
      lists.synonyms.map(synonym => synonym.pair.from).filter(name => not lists.old_list.has(name)),
    )
    :specimens => {
      ranged = Set.of(lists.revised.species.flat_map(species => species.range))
      listed = ranged.keys().filter(area => lists.area_list.has(area))
      visited =
        Set.of(current.register.specimens.values().flat_map(it => lists.localities.areas_of(it)))
      listing(
        "These areas are in no revised range",
        visited.keys()
          .filter(area => not ranged.has(area) and not lists.area_list.touches(listed, area)),
      )
    }
    :map if not current.atlas.regions.is_empty() => listing(
      "These areas aren't on the map",
      current.areas_in_use()
        .keys()
        .sorted()
        .filter(area => current.atlas.region_for(lists.area_list, area) is none),
    )
    else => none
  }
}

// Where a last row was only assumed, other areas may be a correction or may be the same row again.
pub fn uncertain_areas_notice(before: Register, after: Register) -> Text? {
  numbers = before.last_rows.keys().filter(number => {
    was = before.last_rows[number]
    was.is_assumed
      and after.specimens.get(number)?.place == was.place
      and after.last_rows.get(number) is some(now)
      and not now.areas.is_empty()
      and was.areas.sorted() != now.areas.sorted()
  })

  listing(
    "This project didn't record which areas you had set here. Those within the file's were kept, and others were replaced. Check these specimens",
    numbers,
  )
}

const most_listed = 8

fn listing(opening: Str, names: [Text]) -> Text? {
  distinct = Set.of(names).keys()
  if distinct.is_empty() { return none }
  if distinct.size <= most_listed { return "{opening}: {distinct.join(", ")}." }
  "{opening}: {distinct[..most_listed].join(", ")} and {distinct.size - most_listed} more."
}
