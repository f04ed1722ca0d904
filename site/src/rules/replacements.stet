// What a file would change in a list of places, or drop from it.
import ./areas { Area, AreaList }

// `new` is none if the area would be dropped.
pub data AreaChange { present: Area, new: Area? }

// The order of its other names doesn't count.
spec fn keeps_area(after: AreaList, was: Area) -> Bool {
  after.get(was.name) is some(now)
    and now.name == was.name
    and now.lies_in == was.lies_in
    and is_permutation(was.other_names, now.other_names)
}

pub spec fn lists_every_area_change(
  listed: [AreaChange],
  before: AreaList,
  after: AreaList,
) -> Bool {
  every was in before.areas {
    keeps_area(after, was)
      or any change in listed { change.present == was and change.new == after.get(was.name) }
  }
}

pub fn area_changes(before: AreaList, after: AreaList) -> List<AreaChange> {
  claim lists_every_area_change(result, before, after)
  claim every change in result {
    before.areas.has(change.present) and not keeps_area(after, change.present)
  }

  before.areas
    .filter(was => not is_kept(after, was))
    .map(was => AreaChange { present: was, new: after.get(was.name) })
}

fn is_kept(after: AreaList, was: Area) -> Bool {
  claim result == keeps_area(after, was)

  after.get(was.name) is some(now)
    and now.name == was.name
    and now.lies_in == was.lies_in
    and was.other_names.sorted() == now.other_names.sorted()
}
