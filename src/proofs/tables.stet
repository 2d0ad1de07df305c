// Why a search from an operation finds just what it includes.
part of tables

proof fn search_misses_nothing(tables: Tables, id: Str, found: Set<Text>, levels: Int) {
  require every inner: Text {
    if tables.directly_includes(id, inner) { found.has(inner) }
  }

  require every middle: Text, inner: Text {
    if found.has(middle) and tables.directly_includes(middle, inner) { found.has(inner) }
  }

  claim every inner: Text {
    if tables.includes_within(id, inner, levels) { found.has(inner) }
  }

  decreases levels

  if levels > 0 { search_misses_nothing(tables, id, found, levels - 1) }
}

proof fn search_adds_nothing(tables: Tables, id: Str, found: [Text], levels: Int) {
  require every at, inner in found {
    tables.directly_includes(id, inner)
      or any earlier in 0..at { tables.directly_includes(found[earlier], inner) }
  }

  claim every at, inner in found {
    if at <= levels { tables.includes_within(id, inner, levels) }
  }

  decreases levels

  if levels > 0 { search_adds_nothing(tables, id, found, levels - 1) }
}
