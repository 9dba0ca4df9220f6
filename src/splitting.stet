// Finds columns for a field one pair at a time. A pair is a kind and status.
import ./column_map { Placement }
import ./fields { Field }
import ./layout { Column, Situation }

// Returns those of the field's pairs on which the column is free: it can carry the field, and no
// entry uses or reserves it there.
pub fn free_pairs(
  field: Field,
  column: Size,
  columns: [Column],
  entries: [Placement],
) -> Set<Situation> {
  if not columns[column].shape.can_carry(field.shape) { return Set() }
  var free = copy field.applies
  for entry in entries {
    if entry.column == column { free = free.difference(entry.held) }
  }

  free
}
