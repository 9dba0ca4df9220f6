// What a new map owes to the one that a client already has.
import ./column_map { ColumnMap, Placement }
import ./fields { Field }
import ./layout { Column }
import ./refusal { Refusal }

// Every published field is in the column of the same position and name, and still holds it
// wherever it did.
pub spec fn is_kept(published: ColumnMap, next: ColumnMap) -> Bool {
  has_same_start(published.columns, next.columns)
    and published.placements.size <= next.placements.size
    and every at, was in published.placements { stays(was, next.placements[at]) }
}

spec fn has_same_start(published: [Column], next: [Column]) -> Bool {
  published.size <= next.size and every at, column in published { next[at].name == column.name }
}

spec fn stays(was: Placement, now: Placement) -> Bool {
  now.field.name == was.field.name and now.column == was.column and now.held.has_all(was.held)
}

// Returns a map of just the published fields, as they're defined now. It fails if one has changed
// so that it can't stay where it is.
pub fn carry_over(published: ColumnMap, columns: [Column], wanted: [Field]) -> ColumnMap {
  claim if succeeds { is_kept(published, result) }

  for at, column in published.columns {
    if columns.get(at)?.name != column.name {
      fail Refusal { message: "the layout's spare column {at + 1} is no longer {column.name}" }
    }
  }

  var next = ColumnMap(columns)
  for was in published.placements { next.place(updated(was, wanted)) }
  next
}

// Whether the old reader, given the `next` map, takes any export that was written with the
// published one. It refuses another header, and a value that the column can't hold.
pub fn reads_old_export(published: ColumnMap, next: ColumnMap) -> Bool {
  published.columns.size == next.columns.size
    and every at, column in published.columns { next.columns[at].shape.can_carry(column.shape) }
}

fn updated(was: Placement, wanted: [Field]) -> Placement {
  claim stays(was, result)

  field = wanted.first_where(each => each.name == was.field.name)
    else return Placement { ..was, field: Field { ..was.field, applies: Set() } }

  Placement { field, column: was.column, held: was.held.union(field.applies) }
}
