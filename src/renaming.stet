// Gives published fields their new names, before anything is placed.
import ./column_map { ColumnMap, Entry }
import ./fields { Field, Rename }
import ./history
import ./layout { Column }
import ./planner
import ./refusal { Refusal }

// It's the same map, but for the names that the renames change.
pub spec fn is_renamed(published: ColumnMap, renames: [Rename], next: ColumnMap) -> Bool {
  next.columns == published.columns
    and next.entries.size == published.entries.size
    and every at, earlier in published.entries { carries_on(earlier, renames, next.entries[at]) }
}

spec fn carries_on(earlier: Entry, renames: [Rename], later: Entry) -> Bool {
  has_only_new_name(earlier, later)
    and (identical(later, earlier) or any rename in renames { rename.was == earlier.field.name })
    and every rename in renames {
      if rename.was == earlier.field.name { later.field.name == rename.name }
    }
}

// At most its name has changed, and it remembers the ones that it had.
spec fn has_only_new_name(earlier: Entry, later: Entry) -> Bool {
  later.column == earlier.column
    and identical(later.held, earlier.held)
    and later.field.shape == earlier.field.shape
    and identical(later.field.applies, earlier.field.applies)
    and every name: Text {
      later.has_had(name) == (earlier.has_had(name) or name == later.field.name)
    }
}

// Whatever the map has had under a field's name or its `was` is now that field.
spec fn is_settled(map: ColumnMap, wanted: [Field], renames: [Rename]) -> Bool {
  (every field in wanted, entry in map.entries {
    if entry.has_had(field.name) { entry.field.name == field.name }
  })
    and every rename in renames, entry in map.entries {
      if entry.has_had(rename.was) { entry.field.name == rename.name }
    }
}

// Returns the published map, under the names that the fields file now uses. A `was` that
// the map has never had is ignored, and so is one of the field's own former names.
pub fn apply(published: ColumnMap, wanted: [Field], renames: [Rename]) -> ColumnMap {
  proved require fields.has_one_each(renames) and fields.are_renames_of(renames, wanted)
  claim if succeeds { is_renamed(published, renames, result) }

  // No two fields become one, and no field comes apart.
  claim if succeeds {
    every i, a in published.entries, j, b in published.entries {
      (a.field.name == b.field.name)
        == (result.entries[i].field.name == result.entries[j].field.name)
    }
  }

  // No field has or gives a name that the map has ever had for another.
  claim if succeeds { is_settled(result, wanted, renames) }
  claim if is_settled(published, wanted, renames) { succeeds and identical(result, published) }

  // This step does nothing to a client who has never renamed a field.
  claim if every entry in published.entries {
    entry.former_names.is_empty() and every rename in renames { rename.was != entry.field.name }
  } {
    succeeds and identical(result, published)
  }

  due = renames.filter(rename => published.has(rename.was))
  check_are_one_to_one(due, published)
  check_are_own_names(renames.filter(rename => not published.has(rename.was)), published)
  entries = published.entries.map(entry => renamed(entry, due))
  check_former_names(entries, wanted)
  if due.is_empty() { return published }
  ColumnMap.of(published.columns, entries)
}

// Two fields can't become one, nor one two, or a map would read one's values as the other's.
fn check_are_one_to_one(due: [Rename], published: ColumnMap) {
  claim succeeds == every rename in due {
    not published.has(rename.name) and every other in due {
      if other.was == rename.was { other.name == rename.name }
    }
  }

  for rename in due {
    if published.has(rename.name) { fail refusal(rename, "the map already has both") }
    for other in due {
      if other.was == rename.was and other.name != rename.name {
        fail refusal(rename, "{other.name} also was {rename.was}")
      }
    }
  }
}

// Ignoring another field's former name would remove that field, and publish this one as new.
fn check_are_own_names(ignored: [Rename], published: ColumnMap) {
  claim succeeds == every rename in ignored, entry in published.entries {
    if entry.former_names.has(rename.was) { entry.field.name == rename.name }
  }

  for rename in ignored {
    for entry in published.entries {
      if entry.former_names.has(rename.was) and entry.field.name != rename.name {
        fail refusal(rename, "that's a former name of {entry.field.name}")
      }
    }
  }
}

fn refusal(rename: Rename, reason: Str) -> Refusal {
  Refusal { message: "field {rename.name}: it can't be renamed from {rename.was}, since {reason}" }
}

fn renamed(entry: Entry, due: [Rename]) -> Entry {
  claim has_only_new_name(entry, result)
  claim if any rename in due { rename.was == entry.field.name } {
    any rename in due {
      rename.was == entry.field.name and rename.name == result.field.name
    }
  } else {
    identical(result, entry)
  }

  rename = due.first_where(each => each.was == entry.field.name) else return entry
  Entry {
    ..entry,
    field: Field { ..entry.field, name: rename.name },
    former_names: entry.former_names.filter(name => name != rename.name) + [rename.was],
  }
}

// An older map gives the entry's values under a former name, so no other field can have that name.
fn check_former_names(entries: [Entry], wanted: [Field]) {
  claim succeeds == every entry in entries, name in entry.former_names, field in wanted {
    if field.name == name { name == entry.field.name }
  }

  for entry in entries {
    for name in entry.former_names {
      if name != entry.field.name and wanted.any(field => field.name == name) {
        fail Refusal {
          message: "field {name}: that name is taken, since older maps use it for "
            + entry.field.name,
        }
      }
    }
  }
}

// A run renames fields and then keeps them, so its map continues the published one.
pub proof fn run_continues(
  published: ColumnMap,
  renames: [Rename],
  between: ColumnMap,
  saved: ColumnMap,
) {
  require is_renamed(published, renames, between) and history.is_kept(between, saved)
  claim history.is_continued(published, saved)
}

// If a run accepts a fields file's renames, they're accepted on the map that it makes, and leave
// that as it is.
pub proof fn is_accepted_again(
  published: ColumnMap,
  wanted: [Field],
  renames: [Rename],
  columns: [Column],
  effort: planner.Effort,
  may_split: Bool,
) {
  require fields.has_distinct_names(wanted) and fields.each_applies(wanted)
  require fields.has_one_each(renames) and fields.are_renames_of(renames, wanted)
  claim if apply(published, wanted, renames) returns between
      and planner.plan(between, columns, wanted, effort, may_split) returns made {
    apply(made.map, wanted, renames) returns again and identical(again, made.map)
  }
}
