// Which column carries each field. A map that breaks the rules for sharing can't be made.
import ./fields { Field }
import ./layout { Column, Name, Pair }
import ./refusal { Refusal }

// A field's entry for one column. A split field has several, and in each, `field.applies` is just
// the part that's in that column. `held` is where the column is this field's alone: wherever it's
// used now, and wherever it was in any earlier map, which a client may still have. A field that was
// removed applies to nothing. `former_names` are what earlier maps called this entry.
pub data Entry { field: Field, column: Size, held: Set<Pair>, former_names: List<Name> = [] }
  where held.has_all(field.applies)

pub fn Entry.new(field: Field, column: Size) -> Entry {
  Entry { field, column, held: field.applies }
}

// Whether this map or an earlier one calls the entry by that name.
pub fn Entry.has_had(self, name: Str) -> Bool {
  @field.name == name or @former_names.any(former => former == name)
}

pub type ColumnMap { pub readonly columns: List<Column>, pub readonly entries: List<Entry> = [] }
  // Each column that a field uses can hold all of its values.
  claim every entry in @entries { entry.fits(@columns) }
  // Fields that share a column hold it on different pairs, and a field's own columns are
  // different ones, on different pairs. No two fields have ever had the same name.
  claim are_apart(@entries)

pub spec fn Entry.fits(self, columns: [Column]) -> Bool {
  @column < columns.size
    and (@field.applies.is_empty() or columns[@column].shape.can_carry(@field.shape))
}

pub spec fn are_apart(entries: [Entry]) -> Bool {
  every i in 0..entries.size, j in 0..i { entries[i].is_apart_from(entries[j]) }
}

pub spec fn Entry.is_apart_from(self, other: Entry) -> Bool {
  if @field.name == other.field.name {
    @column != other.column and not @held.has_any(other.held)
  } else {
    (@column != other.column or not @held.has_any(other.held))
      and every name: Text { not (@has_had(name) and other.has_had(name)) }
  }
}

// One of the field's entries uses or reserves its column on that pair.
pub spec fn is_held(entries: [Entry], name: Str, pair: Pair) -> Bool {
  any entry in entries { entry.field.name == name and entry.held.has(pair) }
}

// `later` has all of `earlier` as it is, and then any more entries.
pub spec fn extends(earlier: ColumnMap, later: ColumnMap) -> Bool {
  later.columns == earlier.columns
    and earlier.entries.size <= later.entries.size
    and every at, entry in earlier.entries { identical(later.entries[at], entry) }
}

fn Entry.clashes_with(self, other: Entry) -> Bool {
  @column == other.column and @held.has_any(other.held)
}

// Returns a name that both entries have had, given that they now have different ones.
fn Entry.name_shared_with(self, other: Entry) -> read Name? {
  if other.former_names.has(@field.name) { return @field.name }
  @former_names.first_where(name => other.has_had(name))
}

// Says why the entry can't go in a map that has these columns and other entries, if it can't.
pub fn Entry.conflict(self, columns: [Column], others: [Entry]) -> Refusal? {
  claim (result is none) == (@fits(columns) and every other in others { @is_apart_from(other) })

  column = columns.get(@column)
    else return Refusal { message: "field {@field.name}: its column isn't in the layout" }

  if not @field.applies.is_empty() and not column.shape.can_carry(@field.shape) {
    return Refusal {
      message: "field {@field.name} is {@field.shape.describe()}, which doesn't fit its column "
        + "{column.name}, {column.shape.describe()}",
    }
  }

  for other in others {
    if other.field.name == @field.name {
      if other.column == @column {
        return Refusal { message: "field {@field.name}: it's in the map twice" }
      }

      if other.held.has_any(@held) {
        return Refusal {
          message: "field {@field.name}: it's in both {columns[other.column].name} and "
            + "{column.name} on {layout.describe(other.held.intersection(@held))}",
        }
      }
    } else if @name_shared_with(other) is some(name) {
      return Refusal {
        message: "fields {other.field.name} and {@field.name} have both had the name {name}",
      }
    }

    if @clashes_with(other) {
      return Refusal {
        message: "fields {other.field.name} and {@field.name} are both in column {column.name}, "
          + "and would meet on {layout.describe(other.held.intersection(@held))}",
      }
    }
  }

  none
}

pub fn ColumnMap.new(columns: [Column]) -> ColumnMap { ColumnMap { columns: copy columns } }

// Fails at the first entry that can't go beside the earlier ones.
pub fn ColumnMap.of(columns: [Column], entries: [Entry]) -> ColumnMap {
  claim if are_apart(entries) and every entry in entries { entry.fits(columns) } { succeeds }
  claim if succeeds {
    result.columns == columns and identical(result.entries, entries)
  }

  var map = ColumnMap(columns)
  for entry in entries { map.place(entry) }

  map
}

pub fn ColumnMap.has(self, name: Str) -> Bool { @entries.any(entry => entry.field.name == name) }

pub fn ColumnMap.is_split(self, name: Str) -> Bool {
  @entries.count(entry => entry.field.name == name) > 1
}

// Adds an entry, or says why it can't go in that column.
pub fn ColumnMap.place(edit self, entry: Entry) {
  claim @columns == old @columns
  claim if succeeds { identical(@entries, old @entries + [entry]) }
  claim if entry.fits(@columns) and every other in old @entries { entry.is_apart_from(other) } {
    succeeds
  }

  if entry.conflict(@columns, @entries) is some(conflict) { fail conflict }
  @entries.push(entry)
}

// On any pair a field has at most one column, which it shares with no other field there.
pub proof fn one_field_one_column(map: ColumnMap, i: Size, j: Size, pair: Pair) {
  require i < map.entries.size and j < map.entries.size and i != j
  require map.entries[i].field.applies.has(pair)
  require map.entries[j].field.applies.has(pair)
  claim map.entries[i].column != map.entries[j].column
  claim map.entries[i].field.name != map.entries[j].field.name
}
