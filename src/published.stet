// What a new map owes to the one that a client already has.
import ./column_map { ColumnMap, Placement }
import ./fields { Field }
import ./layout { Column, Situation }
import ./refusal { Refusal }
import ./splitting

// Every published field is in the column of the same position and name, and still holds it
// wherever it did.
pub spec fn is_kept(published: ColumnMap, next: ColumnMap) -> Bool {
  has_same_start(published.columns, next.columns)
    and published.placements.size <= next.placements.size
    and every at, was in published.placements { stays(was, next.placements[at]) }
}

spec fn has_same_start(published: [Column], next: [Column]) -> Bool {
  published.size <= next.size and every at, column in published { next[at].name == column.name }
}

spec fn stays(was: Placement, now: Placement) -> Bool {
  now.field.name == was.field.name and now.column == was.column and now.held.has_all(was.held)
}

// An entry is for a field as the fields file has it, on the pairs that the entry holds. If the file
// has no such field, it applies to nothing.
pub spec fn is_current(placement: Placement, wanted: [Field]) -> Bool {
  (placement.field.applies.is_empty() or any field in wanted { field.name == placement.field.name })
    and every field in wanted {
      if field.name == placement.field.name {
        placement.field.shape == field.shape and every record: Situation {
          placement.field.applies.has(record)
            == (field.applies.has(record) and placement.held.has(record))
        }
      }
    }
}

// The published columns are still there, and no field in the fields file has outgrown its place.
pub spec fn can_stay(published: ColumnMap, columns: [Column], wanted: [Field]) -> Bool {
  has_same_start(published.columns, columns)
    and every was in published.placements, field in wanted {
      if field.name == was.field.name {
        columns[was.column].shape.can_carry(field.shape) and every other in published.placements {
          if other.column == was.column and other.field.name != field.name {
            is_clear_of(field, other, wanted)
          }
        }
      }
    }
}

// The field applies nowhere that the other one ever did, or does now.
spec fn is_clear_of(field: Field, other: Placement, wanted: [Field]) -> Bool {
  not field.applies.has_any(other.held) and every now in wanted {
    if now.name == other.field.name { not field.applies.has_any(now.applies) }
  }
}

// Returns a map of just the published fields, as they're defined now. It fails if one has outgrown
// a column that it uses, or has a new pair that can't be placed.
pub fn carry_over(
  published: ColumnMap,
  columns: [Column],
  wanted: [Field],
  may_split: Bool = false,
) -> ColumnMap {
  proved require fields.has_distinct_names(wanted)
  claim if can_stay(published, columns, wanted) { succeeds }
  claim if succeeds { is_kept(published, result) }
  claim if succeeds {
    result.columns == columns and result.placements.size == published.placements.size
  }

  claim if succeeds {
    every placement in result.placements { is_current(placement, wanted) }
  }

  for at, column in published.columns {
    if columns.get(at)?.name != column.name {
      fail Refusal { message: "the layout's spare column {at + 1} is no longer {column.name}" }
    }
  }

  entries = with_new_pairs(published, columns, wanted)
  rests = unplaced_parts(published, wanted, entries)
  if not may_split and rests.first() is some(rest) {
    // Trying the whole fields where they are says what's in the way of one.
    _ = current_map(kept_whole(published, wanted), columns, wanted)
    fail Refusal {
      message: "field {rest.name}: none of its columns is free on {layout.describe(rest.applies)}"
        + ", and it takes --split to give it another",
    }
  }

  with_splits(current_map(entries, columns, wanted), rests)
}

fn with_splits(take map: ColumnMap, rests: [Field]) -> ColumnMap {
  for rest in rests {
    if not splitting.split(edit map, rest) {
      blocked = layout.describe(splitting.blocked_pairs(rest, map))
      fail Refusal { message: "field {rest.name}: no column is free on {blocked}" }
    }
  }

  map
}

// On each pair that's new to it, a field takes the first of its own columns that's free.
fn with_new_pairs(published: ColumnMap, columns: [Column], wanted: [Field]) -> List<Placement> {
  var entries = copy published.placements
  for field in wanted {
    var own = List<Size>()
    for at, entry in entries {
      if entry.field.name == field.name { own.push(at) }
    }

    for at in own.sorted_by(each => entries[each].column) {
      rest = unplaced_part(field, entries)
      if rest.applies.is_empty() { break }
      free = splitting.free_pairs(rest, entries[at].column, columns, entries)
      entries[at].held.add_all(free)
    }
  }

  entries
}

fn unplaced_parts(published: ColumnMap, wanted: [Field], entries: [Placement]) -> List<Field> {
  wanted.filter_map(field => {
    if published.find(field.name) is none { return none }
    rest = unplaced_part(field, entries)
    if rest.applies.is_empty() { none } else { rest }
  })
}

// The field on just those of its pairs that none of its entries holds.
fn unplaced_part(field: Field, entries: [Placement]) -> Field {
  var applies = copy field.applies
  for entry in entries {
    if entry.field.name == field.name { applies = applies.difference(entry.held) }
  }

  Field { ..field, applies }
}

// Gives each field that has one entry its new pairs there, whether or not they're free.
fn kept_whole(published: ColumnMap, wanted: [Field]) -> List<Placement> {
  published.placements.map(was => {
    field = wanted.first_where(each => each.name == was.field.name) else return was
    if published.is_split(field.name) { return was }
    Placement { ..was, held: was.held.union(field.applies) }
  })
}

fn current_map(entries: [Placement], columns: [Column], wanted: [Field]) -> ColumnMap {
  ColumnMap.of(columns, entries.map(entry => updated(entry, wanted)))
}

// Whether the old reader, given the `next` map, takes any export that was written with the
// published one. It refuses another header, and a value that the column can't hold.
pub fn reads_old_export(published: ColumnMap, next: ColumnMap) -> Bool {
  published.columns.size == next.columns.size
    and every at, column in published.columns { next.columns[at].shape.can_carry(column.shape) }
}

fn updated(entry: Placement, wanted: [Field]) -> Placement {
  field = wanted.first_where(each => each.name == entry.field.name)
    else return Placement { ..entry, field: Field { ..entry.field, applies: Set() } }

  Placement { ..entry, field: Field { ..field, applies: field.applies.intersection(entry.held) } }
}

// What's kept from each release to the next is kept over any number of them.
pub proof fn is_kept_for_good(first: ColumnMap, second: ColumnMap, third: ColumnMap) {
  require is_kept(first, second) and is_kept(second, third)
  claim is_kept(first, third)
}

// Where two releases of a map use one column for one record, it's for the same field. So neither
// map reads a value in the other's export as another field's.
pub proof fn is_never_misread(older: ColumnMap, newer: ColumnMap, record: Situation) {
  require is_kept(older, newer)
  claim every was in older.placements, now in newer.placements {
    if was.column == now.column
        and was.field.applies.has(record)
        and now.field.applies.has(record) {
      was.field.name == now.field.name
    }
  }
}
