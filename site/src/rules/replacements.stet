// What a file would change in a list of places, or drop from it.
import ./areas { Area, AreaList }
import ./localities { Localities, Locality }

// `new` is none if the area would be dropped.
pub data AreaChange { present: Area, new: Area? }

// The order of its other names doesn't count.
spec fn keeps_area(after: AreaList, was: Area) -> Bool {
  after.get(was.name) is some(now)
    and now.name == was.name
    and now.lies_in == was.lies_in
    and is_permutation(was.other_names, now.other_names)
}

pub spec fn lists_every_area_change(
  listed: [AreaChange],
  before: AreaList,
  after: AreaList,
) -> Bool {
  every was in before.areas {
    keeps_area(after, was)
      or any change in listed { change.present == was and change.new == after.get(was.name) }
  }
}

pub fn area_changes(before: AreaList, after: AreaList) -> List<AreaChange> {
  claim lists_every_area_change(result, before, after)
  claim every change in result {
    before.areas.has(change.present) and not keeps_area(after, change.present)
  }

  before.areas
    .filter(was => not is_kept(after, was))
    .map(was => AreaChange { present: was, new: after.get(was.name) })
}

fn is_kept(after: AreaList, was: Area) -> Bool {
  claim result == keeps_area(after, was)

  after.get(was.name) is some(now)
    and now.name == was.name
    and now.lies_in == was.lies_in
    and was.other_names.sorted() == now.other_names.sorted()
}

// `new` is empty if the wording would be left unsettled.
pub data LocalityChange { present: Locality, new: List<Text> }

fn areas_under(list: Localities, key: Str) -> List<Text> { list.settled.get(key)?.areas else [] }

pub spec fn lists_every_locality_change(
  listed: [LocalityChange],
  before: Localities,
  after: Localities,
) -> Bool {
  every key, was in before.settled {
    (after.settled.get(key) is some(now) and is_permutation(was.areas, now.areas))
      or any change in listed {
        change.present == was and change.new == areas_under(after, key)
      }
  }
}

pub fn locality_changes(before: Localities, after: Localities) -> List<LocalityChange> {
  claim lists_every_locality_change(result, before, after)
  claim every change in result { not is_permutation(change.present.areas, change.new) }

  before.settled
    .map((key, was) => LocalityChange { present: was, new: areas_under(after, key) })
    .filter(change => change.present.areas.sorted() != change.new.sorted())
}
