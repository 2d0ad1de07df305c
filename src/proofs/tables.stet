// Why a search from an operation finds just what it includes, and why that passes down a chain.
part of tables

proof fn search_misses_nothing(tables: Tables, id: Str, found: Set<Text>, levels: Int) {
  require every inner: Text {
    if tables.directly_includes(id, inner) { found.has(inner) }
  }

  require every middle: Text, inner: Text {
    if found.has(middle) and tables.directly_includes(middle, inner) { found.has(inner) }
  }

  claim every inner: Text {
    if tables.includes_within(id, inner, levels) { found.has(inner) }
  }

  decreases levels

  if levels > 0 { search_misses_nothing(tables, id, found, levels - 1) }
}

proof fn search_adds_nothing(tables: Tables, id: Str, found: [Text], levels: Int) {
  require every at, inner in found {
    tables.directly_includes(id, inner)
      or any earlier in 0..at { tables.directly_includes(found[earlier], inner) }
  }

  claim every at, inner in found {
    if at <= levels { tables.includes_within(id, inner, levels) }
  }

  decreases levels

  if levels > 0 { search_adds_nothing(tables, id, found, levels - 1) }
}

pub proof fn inclusion_is_transitive(tables: Tables, outer: Str) {
  claim every middle: Text, inner: Text {
    if tables.includes(outer, middle) and tables.includes(middle, inner) {
      tables.includes(outer, inner)
    }
  }

  prove every middle: Text, inner: Text, depth: Depth {
    if tables.includes(outer, middle) and tables.includes_within(middle, inner, depth.levels) {
      tables.includes(outer, inner)
    }
  } by {
    includes_all_within(tables, outer, middle, depth.levels)
  }
}

proof fn includes_all_within(tables: Tables, outer: Str, middle: Str, levels: Int) {
  require tables.includes(outer, middle)
  claim every inner: Text {
    if tables.includes_within(middle, inner, levels) { tables.includes(outer, inner) }
  }

  decreases levels

  if levels > 0 { includes_all_within(tables, outer, middle, levels - 1) }
  prove every last: Text, inner: Text, depth: Depth {
    if tables.includes_within(outer, last, depth.levels) and tables.directly_includes(last, inner) {
      tables.includes_within(outer, inner, Depth { levels: max(depth.levels, 0) + 1 }.levels)
    }
  }
}

proof fn assemblies_are_sound(tables: Tables) {
  require every outer: Text, inner: Text {
    if tables.directly_includes(outer, inner) { tables.has_room_for(outer, inner) }
  }

  claim every outer: Text, inner: Text {
    if tables.includes(outer, inner) { tables.has_room_for(outer, inner) }
  }

  prove every outer: Text, inner: Text, depth: Depth {
    if tables.includes_within(outer, inner, depth.levels) { tables.has_room_for(outer, inner) }
  } by {
    has_room_within(tables, outer, depth.levels)
  }
}

proof fn has_room_within(tables: Tables, outer: Str, levels: Int) {
  require every middle: Text, inner: Text {
    if tables.directly_includes(middle, inner) { tables.has_room_for(middle, inner) }
  }

  claim every inner: Text {
    if tables.includes_within(outer, inner, levels) { tables.has_room_for(outer, inner) }
  }

  decreases levels

  if levels > 0 { has_room_within(tables, outer, levels - 1) }
}
