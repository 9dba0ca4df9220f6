// Gives published fields their new names, before anything is placed.
import ./column_map { ColumnMap, Placement }
import ./fields { Field, Rename }
import ./refusal { Refusal }

// Returns the map that was `found`, under the names that the fields file now uses. A rename of a
// field that the map doesn't have is ignored.
pub fn apply(found: ColumnMap, wanted: [Field], renames: [Rename]) -> ColumnMap {
  due = renames.filter(rename => found.has(rename.was))
  for rename in due { check_is_one_to_one(rename, due, found) }
  entries = found.placements.map(entry => renamed(entry, due))
  for entry in entries { check_former_names(entry, wanted) }
  if due.is_empty() { return found }
  ColumnMap.of(found.columns, entries)
}

// Two fields can't become one, nor one two, or a map would read one's values as the other's.
fn check_is_one_to_one(rename: Rename, due: [Rename], found: ColumnMap) {
  if found.has(rename.name) { fail refusal(rename, "the map already has both") }
  for other in due {
    if other.was == rename.was and other.name != rename.name {
      fail refusal(rename, "{other.name} also was {rename.was}")
    }
  }
}

fn refusal(rename: Rename, reason: Str) -> Refusal {
  Refusal { message: "field {rename.name}: it can't be renamed from {rename.was}, since {reason}" }
}

fn renamed(entry: Placement, due: [Rename]) -> Placement {
  rename = due.first_where(each => each.was == entry.field.name) else return entry
  Placement {
    ..entry,
    field: Field { ..entry.field, name: rename.name },
    former_names: entry.former_names.filter(name => name != rename.name) + [rename.was],
  }
}

// An older map gives the entry's values under a former name, so no other field can have that name.
fn check_former_names(entry: Placement, wanted: [Field]) {
  for name in entry.former_names {
    if name != entry.field.name and wanted.any(field => field.name == name) {
      fail Refusal {
        message: "field {name}: that name is taken, since older maps use it for {entry.field.name}",
      }
    }
  }
}
