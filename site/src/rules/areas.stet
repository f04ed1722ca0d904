// The manager's list of areas: which lies in which, and what else each is called. An area that
// isn't listed lies in nothing and contains nothing.
import json { Json }

pub data Area { key name: Text, lies_in: Text? = none, other_names: List<Text> = [] }

pub fn Area.is_called(self, name: Str) -> Bool { @name == name or @other_names.has(name) }

// Why some areas can't be listed together.
pub type Clash =
  // Each of these lies in the next, and the last in the first.
  | inside_itself(ring: List<Text>)
  | in_two(name: Text, first: Text, second: Text)
  | shared_name(name: Text, first: Text, second: Text)

// `positions` finds an area by any of its names.
pub type AreaList { pub readonly areas: List<Area> = [], positions: Map<Text, Int> = Map() }
  claim every name, at in @positions { 0 <= at < @areas.size and @areas[at].is_called(name) }
  // No name means two areas.
  claim every at, area in @areas {
    @positions.get(area.name) == at
      and every name in area.other_names { @positions.get(name) == at }
  }
  // An area comes after the one that it lies in, so none lies inside itself.
  claim every at, area in @areas {
    if area.lies_in is some(around) { @positions.get(around) is some(earlier) and earlier < at }
  }

pub AreaList is Json

pub fn AreaList.new() -> AreaList { AreaList {} }

pub fn AreaList.has(self, name: Str) -> Bool { @positions.has(name) }

// Finds an area by any of its names.
pub fn AreaList.get(self, name: Str) -> read Area? { @areas[try @positions.get(name)] }

pub fn AreaList.main_name(self, name: Str) -> Text { @get(name)?.name else name }

pub fn AreaList.names(self) -> List<Text> { @positions.keys() }

// Whether the one area is the other, or lies inside it at any depth.
pub spec fn is_within(list: AreaList, inner: Str, outer: Str) -> Bool {
  decreases list.positions.get(inner) else 0
  claim if result { list.has(inner) == list.has(outer) }
  claim if result {
    (list.positions.get(outer) else 0) <= (list.positions.get(inner) else 0)
  }

  area = list.get(inner) else return inner == outer
  area.is_called(outer) or (area.lies_in is some(around) and is_within(list, around, outer))
}

pub fn AreaList.lies_within(self, inner: Str, outer: Str) -> Bool {
  claim result == is_within(self, inner, outer)

  var at = @positions.get(inner) else return inner == outer
  goal = @positions.get(outer)
  while goal != at {
    invariant is_within(self, inner, outer) == is_within(self, @areas[at].name, outer)

    around = @areas[at].lies_in else return false
    at = @positions[around]
  }

  true
}

// Whether a place could be in both areas.
pub fn AreaList.overlap(self, a: Str, b: Str) -> Bool { @lies_within(a, b) or @lies_within(b, a) }

// Whether one of the areas in a range is this area or lies around it. Its parts never add up to it.
pub fn AreaList.covers(self, range: [Text], area: Str) -> Bool {
  claim result == is_covered(self, range, area)

  range.has(area) or (@has(area) and range.any(entry => @lies_within(area, entry)))
}

pub spec fn is_covered(list: AreaList, range: [Text], area: Str) -> Bool {
  any entry in range { is_within(list, area, entry) }
}

// Whether one of the areas in a range is this area, or lies around it or inside it.
pub fn AreaList.touches(self, range: [Text], area: Str) -> Bool {
  claim result == not is_clear_of(self, range, area)

  range.has(area) or (@has(area) and range.any(entry => @overlap(area, entry)))
}

pub spec fn is_clear_of(list: AreaList, range: [Text], area: Str) -> Bool {
  every entry in range {
    not is_within(list, area, entry) and not is_within(list, entry, area)
  }
}

// Whether two ranges take in the same ground, by whatever names.
pub fn AreaList.is_same_range(self, a: [Text], b: [Text]) -> Bool {
  a.all(area => @covers(b, area)) and b.all(area => @covers(a, area))
}

// The other areas, where those that lay in this one lie in `heir` instead.
pub fn AreaList.without(self, name: Str, heir: Text?) -> List<Area> {
  @areas
    .filter(area => area.name != name)
    .map(area => if area.lies_in == name { Area { ..area, lies_in: heir } } else { area })
}

// Its parts still lie in whatever was around it.
pub fn AreaList.remove(edit self, name: Str) {
  self = list_of(@without(name, @get(name)?.lies_in)) catch _ { panic("fewer areas can't clash") }
}

// An area may be stated more than once, and one that's only said to be around another is listed
// too. The order of the statements makes no difference.
pub fn list_of(statements: [Area]) -> AreaList {
  stated = gathered(statements)
  var list = AreaList {}
  for name in stated.keys().sorted() {
    for next in way_in(stated, list, name) { list.add(stated[next]) }
  }

  list
}

fn AreaList.add(edit self, area: Area) {
  require not @has(area.name) and area.other_names.all(name => not @has(name))
  require if area.lies_in is some(around) { @has(around) }

  at = @areas.size
  @positions[area.name] = at
  for name in area.other_names { @positions[name] = at }
  @areas.push(area)
}

// Has each area once, and gives the one that it lies in by its main name.
fn gathered(statements: [Area]) -> Map<Text, Area> {
  meanings = meanings_in(statements)
  var areas = Map<Text, Area>()
  for name, meaning in meanings {
    edit area = areas.get_or_insert(meaning, Area { name: meaning })
    if name != meaning { area.other_names.push(name) }
  }

  for statement in statements {
    given = statement.lies_in else continue
    around = meanings.get(given) else given
    if areas[statement.name].lies_in is some(first) and first != around {
      fail Clash.in_two(statement.name, first, around)
    }

    areas[statement.name].lies_in = around
    if not areas.has(around) { areas[around] = Area { name: around } }
  }

  areas
}

// The main name for each name.
fn meanings_in(statements: [Area]) -> Map<Text, Text> {
  var meanings = Map.of(statements, area => (area.name, area.name))
  for area in statements {
    for name in area.other_names {
      meaning = meanings.get_or_insert(name, area.name)
      if meaning != area.name { fail Clash.shared_name(name, meaning, area.name) }
    }
  }

  meanings
}

// The area and those around it that aren't in the list yet, with the outermost first.
fn way_in(stated: Map<Text, Area>, list: AreaList, start: Str) -> List<Text> {
  var way = Set<Text>(), name: Text = start
  while not list.has(name) {
    if way.has(name) {
      fail Clash.inside_itself(way.keys()[way.keys().find(name) else panic("it's on the way")..])
    }

    way.add(name)
    name = stated[name].lies_in else break
  }

  way.keys().reversed()
}
