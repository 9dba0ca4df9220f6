// Finds columns for a field one pair at a time.
import ./column_map { ColumnMap, Entry }
import ./fields { Field }
import ./layout { Column, Pair }

// The column can carry the field, and no entry uses or reserves it on that pair.
pub spec fn is_free(
  field: Field,
  column: Int,
  pair: Pair,
  columns: [Column],
  entries: [Entry],
) -> Bool {
  0 <= column < columns.size
    and columns[column].shape.can_carry(field.shape)
    and every entry in entries { entry.column != column or not entry.held.has(pair) }
}

pub spec fn is_blocked(field: Field, pair: Pair, map: ColumnMap) -> Bool {
  every column in 0..map.columns.size { not is_free(field, column, pair, map.columns, map.entries) }
}

// The entry is for some of the field's pairs, and has no past: it reserves nothing, and has had no
// other name.
pub spec fn is_part(entry: Entry, field: Field) -> Bool {
  entry.field.name == field.name
    and entry.former_names.is_empty()
    and entry.field.shape == field.shape
    and field.applies.has_all(entry.held)
    and entry.field.applies.has_all(entry.held)
}

// Returns those of the field's pairs on which the column is free.
pub fn free_pairs(field: Field, column: Size, columns: [Column], entries: [Entry]) -> Set<Pair> {
  claim every pair: Pair {
    result.has(pair) == (field.applies.has(pair) and is_free(field, column, pair, columns, entries))
  }

  if not columns[column].shape.can_carry(field.shape) { return Set() }
  var free = copy field.applies
  for entry in entries {
    if entry.column == column { free = free.difference(entry.held) }
  }

  free
}

// Returns those of the field's pairs on which no column is free.
pub fn blocked_pairs(field: Field, map: ColumnMap) -> Set<Pair> {
  claim every pair: Pair {
    result.has(pair) == (field.applies.has(pair) and is_blocked(field, pair, map))
  }

  var blocked = copy field.applies
  for column in 0..map.columns.size {
    invariant every pair: Pair {
      blocked.has(pair)
        == (field.applies.has(pair)
          and every done in 0..column { not is_free(field, done, pair, map.columns, map.entries) })
    }

    blocked = blocked.difference(free_pairs(field, column, map.columns, map.entries))
  }

  blocked
}

// Gives the field a column on each of its pairs, moving nothing. If one of them has no free column,
// it takes none at all, and this returns false.
pub fn split(edit map: ColumnMap, field: Field) -> Bool {
  claim result == every pair in field.applies { not is_blocked(field, pair, old map) }
  claim column_map.extends(old map, map)
  claim every at in (old map).entries.size..map.entries.size {
    result and is_part(map.entries[at], field)
  }

  claim if result {
    every pair in field.applies { column_map.is_held(map.entries, field.name, pair) }
  }

  if not blocked_pairs(field, map).is_empty() { return false }
  free = List.filled_by(map.columns.size, at => free_pairs(field, at, map.columns, map.entries))
  var rest = copy field.applies
  while not rest.is_empty() {
    invariant column_map.extends(old map, map) and field.applies.has_all(rest)
    invariant every at in (old map).entries.size..map.entries.size {
      is_part(map.entries[at], field)
    }

    invariant every pair in field.applies {
      rest.has(pair) or column_map.is_held(map.entries, field.name, pair)
    }

    column = best_column(rest, free, map.columns)
    part = Field { ..field, applies: rest.intersection(free[column]) }
    map.place(Entry(part, column)) catch e { panic("a split broke a rule: {e.message}") }
    rest = rest.difference(part.applies)
  }

  true
}

// It's free on the most of the pairs. Ties go as they do for a whole field.
fn best_column(pairs: Set<Pair>, free: [Set<Pair>], columns: [Column]) -> Size {
  ranks = List.filled_by(columns.size, at => {
    (-free[at].count(pair => pairs.has(pair)), columns[at].shape.scarcity(), at)
  })

  best = ranks.min() else panic("each pair has a free column")
  best.2
}
