// What a new map owes to the one that a client already has, and what follows from that over any
// number of releases. Nothing here runs.
import ./column_map { ColumnMap, Entry }
import ./layout { Column, Pair }

// Every published field is in the column of the same position and name, and still holds it
// wherever it did.
pub spec fn is_kept(published: ColumnMap, next: ColumnMap) -> Bool {
  has_same_start(published.columns, next.columns)
    and published.entries.size <= next.entries.size
    and every at, earlier in published.entries { stays(earlier, next.entries[at]) }
}

pub spec fn has_same_start(published: [Column], next: [Column]) -> Bool {
  published.size <= next.size and every at, column in published { next[at].name == column.name }
}

pub spec fn stays(earlier: Entry, later: Entry) -> Bool {
  later.field.name == earlier.field.name
    and later.former_names == earlier.former_names
    and later.column == earlier.column
    and later.held.has_all(earlier.held)
}

// What holds from one release to the next, in which fields may be renamed as well as kept.
pub spec fn is_continued(older: ColumnMap, newer: ColumnMap) -> Bool {
  has_same_start(older.columns, newer.columns)
    and older.entries.size <= newer.entries.size
    and every at, earlier in older.entries { continues(earlier, newer.entries[at]) }
}

spec fn continues(earlier: Entry, later: Entry) -> Bool {
  later.column == earlier.column
    and later.held.has_all(earlier.held)
    and later.has_had(earlier.field.name)
    and every name in earlier.former_names { later.has_had(name) }
}

// What's kept from each release to the next is kept over any number of them.
pub proof fn is_kept_for_good(first: ColumnMap, second: ColumnMap, third: ColumnMap) {
  claim if is_kept(first, second) and is_kept(second, third) { is_kept(first, third) }
  claim if is_kept(first, second) { is_continued(first, second) }
  claim if is_continued(first, second) and is_continued(second, third) {
    is_continued(first, third)
  }
}

// Where two releases of a map use one column on one pair, it's for the same field, under a name
// that no other field has had. So neither map reads a value in the other's export as another's.
pub proof fn is_never_misread(older: ColumnMap, newer: ColumnMap, pair: Pair) {
  require is_continued(older, newer)
  claim every earlier in older.entries, later in newer.entries {
    if earlier.column == later.column
        and earlier.field.applies.has(pair)
        and later.field.applies.has(pair) {
      later.has_had(earlier.field.name) and every other in newer.entries {
        if other.has_had(earlier.field.name) { other.field.name == later.field.name }
      }
    }
  }
}

// Wherever a field had a column in one release, a later one has it in no other, under any name.
pub proof fn is_never_moved(older: ColumnMap, newer: ColumnMap, pair: Pair) {
  require is_continued(older, newer)
  claim every earlier in older.entries, later in newer.entries {
    if later.has_had(earlier.field.name) and earlier.held.has(pair) and later.held.has(pair) {
      earlier.column == later.column
    }
  }
}
