// Carries the published fields over to a new map, as the fields file defines them now.
import ./column_map { ColumnMap, Entry, are_apart, extends, is_held }
import ./fields { Field }
import ./history
import ./layout { Column, Pair }
import ./refusal { Refusal }
import ./splitting

// Each entry that has been added is for one of these fields, and has had no other name.
pub spec fn adds_only(wanted: [Field], published: ColumnMap, next: ColumnMap) -> Bool {
  every at in published.entries.size..next.entries.size {
    entry = next.entries[at]
    entry.former_names.is_empty() and any field in wanted { field.name == entry.field.name }
  }
}

// An entry is for a field as the fields file has it, on the pairs that the entry holds. If the file
// has no such field, it applies to nothing.
pub spec fn is_current(entry: Entry, wanted: [Field]) -> Bool {
  (entry.field.applies.is_empty() or any field in wanted { field.name == entry.field.name })
    and every field in wanted {
      if field.name == entry.field.name {
        entry.field.shape == field.shape and every pair: Pair {
          entry.field.applies.has(pair) == (field.applies.has(pair) and entry.held.has(pair))
        }
      }
    }
}

// If the map has the field at all, it has a column for it on each of its pairs.
pub spec fn is_complete(field: Field, entries: [Entry]) -> Bool {
  every entry in entries, pair in field.applies {
    if entry.field.name == field.name { is_held(entries, field.name, pair) }
  }
}

// The published columns are still there, no field in the fields file has outgrown a column that it
// uses, and on each of its new pairs, it has a column of its own that no other field could want.
pub spec fn can_stay(published: ColumnMap, columns: [Column], wanted: [Field]) -> Bool {
  history.has_same_start(published.columns, columns)
    and every entry in published.entries, field in wanted, pair in field.applies {
      if field.name == entry.field.name {
        (if entry.held.has(pair) { columns[entry.column].shape.can_carry(field.shape) })
          and (is_held(published.entries, field.name, pair) or any own in published.entries {
            own.field.name == field.name
              and is_clear(field, own.column, pair, published, columns, wanted)
          })
      }
    }
}

// The column can carry the field, and none of its other fields ever had it on that pair, or applies
// to that pair now.
spec fn is_clear(
  field: Field,
  column: Size,
  pair: Pair,
  published: ColumnMap,
  columns: [Column],
  wanted: [Field],
) -> Bool {
  splitting.is_free(field, column, pair, columns, published.entries)
    and every other in published.entries, rival in wanted {
      if other.column == column and rival.name == other.field.name and rival.name != field.name {
        not rival.applies.has(pair)
      }
    }
}

// Returns a map of just the published fields, as they're defined now. It fails if one has outgrown
// a column that it uses, or has a new pair that can't be placed.
pub fn carry_over(
  published: ColumnMap,
  columns: [Column],
  wanted: [Field],
  may_split: Bool = false,
) -> ColumnMap {
  proved require fields.has_distinct_names(wanted)
  claim if can_stay(published, columns, wanted) { succeeds }
  claim if succeeds {
    history.is_kept(published, result) and result.columns == columns
  }

  claim if succeeds { adds_only(wanted, published, result) }
  claim if succeeds and not may_split { result.entries.size == published.entries.size }
  claim if succeeds {
    every entry in result.entries {
      is_current(entry, wanted) and published.has(entry.field.name)
    }
  }

  claim if succeeds {
    every field in wanted { is_complete(field, result.entries) }
  }

  check_columns(published.columns, columns)
  entries = with_new_pairs(published, columns, wanted)
  rests = unplaced_parts(published, wanted, entries)
  prove if can_stay(published, columns, wanted) { holds_every_pair(published, wanted, entries) }
  if not may_split and rests.first() is some(rest) {
    fail refusal_without_split(rest, published, columns, wanted)
  }

  kept = current_map(entries, columns, wanted)
  next = with_splits(kept, rests)
  prove every at, entry in entries { history.stays(entry, next.entries[at]) }
  prove every field in wanted, pair in field.applies {
    if is_held(entries, field.name, pair) { is_held(next.entries, field.name, pair) }
  }

  prove every field in wanted, pair in field.applies {
    if published.has(field.name) { is_held(next.entries, field.name, pair) }
  }

  next
}

fn check_columns(published: [Column], columns: [Column]) {
  claim succeeds == history.has_same_start(published, columns)

  for at, column in published {
    if columns.get(at)?.name != column.name {
      fail Refusal { message: "the layout's spare column {at + 1} is no longer {column.name}" }
    }
  }
}

// They're the same entries, and each holds more only where its field now applies and fits.
spec fn has_grown(earlier: [Entry], later: [Entry], columns: [Column], wanted: [Field]) -> Bool {
  later.size == earlier.size and every at, entry in earlier {
    history.stays(entry, later[at]) and every pair in later[at].held {
      entry.held.has(pair) or any field in wanted { can_take(entry, field, pair, columns) }
    }
  }
}

spec fn can_take(entry: Entry, field: Field, pair: Pair, columns: [Column]) -> Bool {
  field.name == entry.field.name
    and field.applies.has(pair)
    and entry.column < columns.size
    and columns[entry.column].shape.can_carry(field.shape)
}

fn with_new_pairs(published: ColumnMap, columns: [Column], wanted: [Field]) -> List<Entry> {
  claim has_grown(published.entries, result, columns, wanted) and are_apart(result)
  claim every field in wanted, own in published.entries, pair in field.applies {
    if own.field.name == field.name
        and is_clear(field, own.column, pair, published, columns, wanted) {
      is_held(result, field.name, pair)
    }
  }

  var entries = copy published.entries
  for at, field in wanted {
    invariant has_grown(published.entries, entries, columns, wanted) and are_apart(entries)
    invariant every done in wanted[..at], own in published.entries, pair in done.applies {
      if own.field.name == done.name
          and is_clear(done, own.column, pair, published, columns, wanted) {
        is_held(entries, done.name, pair)
      }
    }

    take_new_pairs(edit entries, field, columns)
  }

  entries
}

// On each pair that's new to it, a field takes the first of its own columns that's free.
fn take_new_pairs(edit entries: List<Entry>, field: Field, columns: [Column]) {
  claim has_grown(old entries, entries, columns, [field])
  claim if are_apart(old entries) { are_apart(entries) }
  claim every own in old entries, pair in field.applies {
    if own.field.name == field.name
        and splitting.is_free(field, own.column, pair, columns, old entries) {
      is_held(entries, field.name, pair)
    }
  }

  own = positions_of(field.name, entries)
  for turn, at in own {
    invariant has_grown(old entries, entries, columns, [field])
    invariant if are_apart(old entries) { are_apart(entries) }
    invariant every done in own[..turn], pair in field.applies {
      if splitting.is_free(field, (old entries)[done].column, pair, columns, old entries) {
        is_held(entries, field.name, pair)
      }
    }

    rest = unplaced_part(field, entries)
    if rest.applies.is_empty() { continue }
    free = splitting.free_pairs(rest, entries[at].column, columns, entries)

    // allow(slow-guard): it goes through one entry's pairs, as finding the free ones just did.
    entries[at].held.add_all(free)
  }
}

// Returns where the field's entries are, in the order of their columns.
fn positions_of(name: Str, entries: [Entry]) -> List<Size> {
  claim every at in result { at < entries.size and entries[at].field.name == name }
  claim every at, entry in entries {
    if entry.field.name == name { result.has(at) }
  }

  var positions = List<Size>()
  for at, entry in entries {
    if entry.field.name == name { positions.push(at) }
  }

  positions.sorted_by(at => entries[at].column)
}

spec fn is_rest_of(rest: Field, field: Field, entries: [Entry]) -> Bool {
  rest.name == field.name and rest.shape == field.shape and every pair: Pair {
    rest.applies.has(pair) == (field.applies.has(pair) and not is_held(entries, field.name, pair))
  }
}

spec fn holds_every_pair(published: ColumnMap, wanted: [Field], entries: [Entry]) -> Bool {
  every field in wanted, entry in published.entries, pair in field.applies {
    if entry.field.name == field.name { is_held(entries, field.name, pair) }
  }
}

// The published fields that still have pairs with no column, each on just those pairs.
fn unplaced_parts(published: ColumnMap, wanted: [Field], entries: [Entry]) -> List<Field> {
  claim if holds_every_pair(published, wanted, entries) { result.is_empty() }
  claim every rest in result {
    not rest.applies.is_empty()
      and published.has(rest.name)
      and any field in wanted { is_rest_of(rest, field, entries) }
  }

  claim every field in wanted, pair in field.applies {
    if published.has(field.name) and not is_held(entries, field.name, pair) {
      any rest in result { rest.name == field.name and rest.applies.has(pair) }
    }
  }

  wanted.filter_map(field => {
    if not published.has(field.name) { return none }
    rest = unplaced_part(field, entries)
    if rest.applies.is_empty() { none } else { rest }
  })
}

// The field on just those of its pairs that none of its entries holds.
fn unplaced_part(field: Field, entries: [Entry]) -> Field {
  claim is_rest_of(result, field, entries)

  var applies = copy field.applies
  for entry in entries {
    if entry.field.name == field.name { applies = applies.difference(entry.held) }
  }

  Field { ..field, applies }
}

// Says why the run is refused when `rest` has no column and can't be split. Usually a field that
// has one column has outgrown it, or would meet another there. The first such conflict in the map's
// order is named, even if it's another field's. Otherwise the trouble is with a split field's new
// pairs, which no one column is to blame for, so this points to --split.
fn refusal_without_split(
  rest: Field,
  published: ColumnMap,
  columns: [Column],
  wanted: [Field],
) -> Refusal {
  proved require fields.has_distinct_names(wanted)

  entries = published.entries.map(entry => updated(kept_whole(entry, published, wanted), wanted))
  for at, entry in entries {
    if entry.conflict(columns, entries[..at]) is some(conflict) { return conflict }
  }

  Refusal {
    message: "field {rest.name}: none of its columns is free on {layout.describe(rest.applies)}"
      + ", and it takes --split to give it another",
  }
}

// Unless its field is split, the entry takes all of its new pairs, whether or not they're free.
fn kept_whole(entry: Entry, published: ColumnMap, wanted: [Field]) -> Entry {
  field = wanted.first_where(each => each.name == entry.field.name) else return entry
  if published.is_split(field.name) { return entry }
  Entry { ..entry, held: entry.held.union(field.applies) }
}

fn current_map(entries: [Entry], columns: [Column], wanted: [Field]) -> ColumnMap {
  proved require fields.has_distinct_names(wanted)
  claim if are_apart(entries) and every entry in entries { still_fits(entry, columns, wanted) } {
    succeeds
  }

  claim if succeeds {
    result.columns == columns
      and result.entries.size == entries.size
      and every at, entry in entries { is_update_of(result.entries[at], entry, wanted) }
  }

  ColumnMap.of(columns, entries.map(entry => updated(entry, wanted)))
}

spec fn still_fits(entry: Entry, columns: [Column], wanted: [Field]) -> Bool {
  entry.column < columns.size and every field in wanted, pair in field.applies {
    if field.name == entry.field.name and entry.held.has(pair) {
      columns[entry.column].shape.can_carry(field.shape)
    }
  }
}

// It's the same field in the same place, and holds just what it did.
spec fn is_update_of(later: Entry, earlier: Entry, wanted: [Field]) -> Bool {
  history.stays(earlier, later) and earlier.held.has_all(later.held) and is_current(later, wanted)
}

fn updated(entry: Entry, wanted: [Field]) -> Entry {
  proved require fields.has_distinct_names(wanted)
  claim is_update_of(result, entry, wanted)

  field = wanted.first_where(each => each.name == entry.field.name)
    else return Entry { ..entry, field: Field { ..entry.field, applies: Set() } }

  Entry { ..entry, field: Field { ..field, applies: field.applies.intersection(entry.held) } }
}

fn with_splits(kept: ColumnMap, rests: [Field]) -> ColumnMap {
  claim if rests.is_empty() { succeeds and identical(result, kept) }
  claim if succeeds {
    extends(kept, result)
      and (every at in kept.entries.size..result.entries.size {
        any rest in rests { splitting.is_part(result.entries[at], rest) }
      })
      and every rest in rests, pair in rest.applies { is_held(result.entries, rest.name, pair) }
  }

  var map = copy kept
  for rest in rests {
    if not splitting.split(edit map, rest) {
      blocked = layout.describe(splitting.blocked_pairs(rest, map))
      fail Refusal { message: "field {rest.name}: no column is free on {blocked}" }
    }
  }

  map
}

// If no published field needs splitting, it makes no difference whether one may be.
pub proof fn splits_only_if_needed(published: ColumnMap, columns: [Column], wanted: [Field]) {
  require fields.has_distinct_names(wanted)
  claim if carry_over(published, columns, wanted, may_split: false) returns whole {
    identical(carry_over(published, columns, wanted, may_split: true), whole)
  }
}
