// Finds columns for a field one pair at a time. A pair is a kind and status.
import ./column_map { ColumnMap, Placement }
import ./fields { Field }
import ./layout { Column, Situation }
import ./seating

// Returns those of the field's pairs on which the column is free: it can carry the field, and no
// entry uses or reserves it there.
pub fn free_pairs(
  field: Field,
  column: Size,
  columns: [Column],
  entries: [Placement],
) -> Set<Situation> {
  if not columns[column].shape.can_carry(field.shape) { return Set() }
  var free = copy field.applies
  for entry in entries {
    if entry.column == column { free = free.difference(entry.held) }
  }

  free
}

// Returns those of the field's pairs on which no column is free.
pub fn blocked_pairs(field: Field, map: ColumnMap) -> Set<Situation> {
  var blocked = copy field.applies
  for column in 0..map.columns.size {
    blocked = blocked.difference(free_pairs(field, column, map.columns, map.placements))
  }

  blocked
}

// Gives the field a column on each of its pairs, moving nothing. If one of them has no free column,
// it takes none at all, and this returns false.
pub fn split(edit map: ColumnMap, field: Field) -> Bool {
  if not blocked_pairs(field, map).is_empty() { return false }
  free = List.filled_by(map.columns.size, at => free_pairs(field, at, map.columns, map.placements))
  var rest = copy field.applies
  while not rest.is_empty() {
    column = best_column(rest, free, map.columns)
    part = Field { ..field, applies: rest.intersection(free[column]) }
    map.place(Placement(part, column)) catch e { panic("a split broke a rule: {e.message}") }
    rest = rest.difference(part.applies)
  }

  true
}

// It's free on the most of the pairs. Ties go as they do for a whole field.
fn best_column(pairs: Set<Situation>, free: [Set<Situation>], columns: [Column]) -> Size {
  ranks = List.filled_by(columns.size, at => {
    (-free[at].count(pair => pairs.has(pair)), seating.scarcity(columns[at].shape), at)
  })

  best = ranks.min() else panic("each pair has a free column")
  best.2
}
