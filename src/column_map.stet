// Which column carries each field. A map that breaks the rules for sharing can't be made.
import ./fields { Field }
import ./layout { Column, Name, Pair }
import ./refusal { Refusal }

// A field's entry for one column. A split field has several, and in each, `field.applies` is just
// the part that's in that column. `held` is where the column is this field's alone: wherever it's
// used now, and wherever it was in any earlier map, which a client may still have. A field that was
// removed applies to nothing. `former_names` are what earlier maps called this entry.
pub data Placement { field: Field, column: Size, held: Set<Pair>, former_names: List<Name> = [] }
  where held.has_all(field.applies)

pub fn Placement.new(field: Field, column: Size) -> Placement {
  Placement { field, column, held: field.applies }
}

// Whether this map or an earlier one calls the entry by that name.
pub fn Placement.has_had(self, name: Str) -> Bool {
  @field.name == name or @former_names.any(former => former == name)
}

pub type ColumnMap {
  pub readonly columns: List<Column>,
  pub readonly placements: List<Placement> = [],
}
  // Each column that a field uses can hold all of its values.
  claim every placement in @placements { placement.fits(@columns) }
  // Fields that share a column hold it on different pairs, and a field's own columns are
  // different ones, on different pairs. No two fields have ever had the same name.
  claim are_apart(@placements)

pub spec fn Placement.fits(self, columns: [Column]) -> Bool {
  @column < columns.size
    and (@field.applies.is_empty() or columns[@column].shape.can_carry(@field.shape))
}

pub spec fn are_apart(entries: [Placement]) -> Bool {
  every i in 0..entries.size, j in 0..i { entries[i].is_apart_from(entries[j]) }
}

pub spec fn Placement.is_apart_from(self, other: Placement) -> Bool {
  if @field.name == other.field.name {
    @column != other.column and not @held.has_any(other.held)
  } else {
    (@column != other.column or not @held.has_any(other.held))
      and every name: Text { not (@has_had(name) and other.has_had(name)) }
  }
}

// One of the field's entries uses or reserves its column on that pair.
pub spec fn is_held(entries: [Placement], name: Str, pair: Pair) -> Bool {
  any entry in entries { entry.field.name == name and entry.held.has(pair) }
}

// `now` has all of `was` as it is, and then any more entries.
pub spec fn extends(was: ColumnMap, now: ColumnMap) -> Bool {
  now.columns == was.columns
    and was.placements.size <= now.placements.size
    and every at, entry in was.placements { identical(now.placements[at], entry) }
}

fn Placement.clashes_with(self, other: Placement) -> Bool {
  @column == other.column and @held.has_any(other.held)
}

// Returns a name that both entries have had, given that they now have different ones.
fn Placement.name_shared_with(self, other: Placement) -> read Name? {
  if other.former_names.has(@field.name) { return @field.name }
  @former_names.first_where(name => other.has_had(name))
}

pub fn ColumnMap.new(columns: [Column]) -> ColumnMap { ColumnMap { columns: copy columns } }

// Fails at the first entry that can't go beside the earlier ones.
pub fn ColumnMap.of(columns: [Column], placements: [Placement]) -> ColumnMap {
  claim if are_apart(placements) and every entry in placements { entry.fits(columns) } { succeeds }
  claim if succeeds {
    result.columns == columns and identical(result.placements, placements)
  }

  var map = ColumnMap(columns)
  for at, placement in placements {
    invariant map.columns == columns and identical(map.placements, placements[..at])

    map.place(placement)
  }

  map
}

// Returns the field's first entry.
pub fn ColumnMap.find(self, name: Str) -> read Placement? {
  @placements.first_where(placement => placement.field.name == name)
}

pub fn ColumnMap.has(self, name: Str) -> Bool {
  @placements.any(placement => placement.field.name == name)
}

pub fn ColumnMap.is_split(self, name: Str) -> Bool {
  @placements.count(placement => placement.field.name == name) > 1
}

// Adds an entry, or says why it can't go in that column.
pub fn ColumnMap.place(edit self, placement: Placement) {
  claim @columns == old @columns
  claim if succeeds { identical(@placements, old @placements + [placement]) }
  claim if placement.fits(@columns)
      and every other in old @placements { placement.is_apart_from(other) } {
    succeeds
  }

  field = placement.field
  column = @columns.get(placement.column)
    else fail Refusal { message: "field {field.name}: its column isn't in the layout" }

  if not field.applies.is_empty() and not column.shape.can_carry(field.shape) {
    fail Refusal {
      message: "field {field.name} is {field.shape.describe()}, which doesn't fit its column "
        + "{column.name}, {column.shape.describe()}",
    }
  }

  for other in @placements {
    if other.field.name == field.name {
      if other.column == placement.column {
        fail Refusal { message: "field {field.name}: it's in the map twice" }
      }

      if other.held.has_any(placement.held) {
        fail Refusal {
          message: "field {field.name}: it's in both {@columns[other.column].name} and "
            + "{column.name} on {layout.describe(other.held.intersection(placement.held))}",
        }
      }
    } else if placement.name_shared_with(other) is some(name) {
      fail Refusal {
        message: "fields {other.field.name} and {field.name} have both had the name {name}",
      }
    }

    if placement.clashes_with(other) {
      fail Refusal {
        message: "fields {other.field.name} and {field.name} are both in column {column.name}, and "
          + "would meet on {layout.describe(other.held.intersection(placement.held))}",
      }
    }
  }

  @placements.push(placement)
}

// On any pair a field has at most one column, which it shares with no other field there.
pub proof fn one_field_one_column(map: ColumnMap, i: Size, j: Size, pair: Pair) {
  require i < map.placements.size and j < map.placements.size and i != j
  require map.placements[i].field.applies.has(pair)
  require map.placements[j].field.applies.has(pair)
  claim map.placements[i].column != map.placements[j].column
  claim map.placements[i].field.name != map.placements[j].field.name
}
