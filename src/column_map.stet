// Which column carries each field. A map that breaks the rules for sharing can't be made.
import ./fields { Field }
import ./layout { Column, Situation }
import ./refusal { Refusal }

// `held` is where the column is this field's alone: wherever it applies now, and wherever it did in
// any earlier map, which a client may still have. A field that was removed applies to nothing.
pub data Placement { field: Field, column: Size, held: Set<Situation> }
  where held.has_all(field.applies)

pub fn Placement.new(field: Field, column: Size) -> Placement {
  Placement { field, column, held: field.applies }
}

pub type ColumnMap {
  pub readonly columns: List<Column>,
  pub readonly placements: List<Placement> = [],
}
  // Each field is in a column that can hold all of its values. One that was removed has none.
  claim every placement in @placements {
    placement.column < @columns.size
      and (placement.field.applies.is_empty()
        or @columns[placement.column].shape.can_carry(placement.field.shape))
  }
  // No field is there twice, and fields that share a column hold it for different records.
  claim every i in 0..@placements.size, j in 0..i {
    @placements[i].field.name != @placements[j].field.name
      and not @placements[i].clashes_with(@placements[j])
  }

fn Placement.clashes_with(self, other: Placement) -> Bool {
  @column == other.column and @held.has_any(other.held)
}

pub fn ColumnMap.new(columns: [Column]) -> ColumnMap { ColumnMap { columns: copy columns } }

pub fn ColumnMap.find(self, name: Str) -> read Placement? {
  @placements.first_where(placement => placement.field.name == name)
}

// Adds a field, or says why it can't go in that column.
pub fn ColumnMap.place(edit self, placement: Placement) {
  claim @columns == old @columns
  claim if succeeds { identical(@placements, old @placements + [placement]) }

  field = placement.field
  column = @columns.get(placement.column)
    else fail Refusal { message: "field {field.name}: its column isn't in the layout" }

  if not field.applies.is_empty() and not column.shape.can_carry(field.shape) {
    fail Refusal {
      message: "field {field.name} is {field.shape.describe()}, which doesn't fit its column "
        + "{column.name}, {column.shape.describe()}",
    }
  }

  for other in @placements {
    if other.field.name == field.name {
      fail Refusal { message: "field {field.name}: it's in the map twice" }
    }

    if placement.clashes_with(other) {
      fail Refusal {
        message: "fields {other.field.name} and {field.name} are both in column {column.name}, and "
          + "would meet on {layout.describe(other.held.intersection(placement.held))}",
      }
    }
  }

  @placements.push(placement)
}

// Two fields that can apply to the same record never share a column.
pub proof fn fields_that_meet_never_share(map: ColumnMap, i: Size, j: Size, record: Situation) {
  require i < map.placements.size and j < map.placements.size and i != j
  require map.placements[i].field.applies.has(record)
  require map.placements[j].field.applies.has(record)
  claim map.placements[i].column != map.placements[j].column
}
