import ./samples { columns, field, scope }

// po is split, and only reserves its second column. gone was removed.
fn published_map() -> ColumnMap {
  ColumnMap.of(columns([:text(10), :text(10)]), [
    Placement(field("po", "order"), 0),
    Placement(field("queue", "ticket"), 0),
    Placement { field: field("po", ""), column: 1, held: scope("ticket") },
    Placement { field: field("gone", ""), column: 1, held: scope("order") },
  ]) catch e {
    panic("{e.message}")
  }
}

// Applies a fields file such as "queue ref<po", in which ref was po.
fn apply_to(found: ColumnMap, file: Str) -> ColumnMap {
  renames = file.words().filter_map(word => {
    (name, was) = word.cut('<')
    Rename { name, was: try was }
  })

  apply(found, file.words().map(word => field(word.cut('<').0, "order")), renames)
}

fn names_in(map: ColumnMap) -> Text {
  map.placements.map(entry => ([entry.field.name] + entry.former_names).join("<")).join(" ")
}

test "each of a field's entries takes the new name, and keeps its place" {
  entries = published_map().placements
  expect apply_to(published_map(), "queue ref<po").placements == [
    Placement { ..entries[0], field: field("ref", "order"), former_names: ["po"] },
    entries[1],
    Placement { ..entries[2], field: field("ref", ""), former_names: ["po"] },
    entries[3],
  ]
}

test "several fields can be renamed at once, and so can one that was removed" {
  expect names_in(apply_to(published_map(), "back<gone team<queue po"))
    == "po team<queue po back<gone"
}

test "a was that names no field in the map is ignored" {
  found = apply_to(published_map(), "ref<po")
  file = each("ref<po", "queue<po", "memo<po", "memo<old note<old", "memo<note note")
  expect apply_to(found, file).placements == found.placements
}

test "a was is looked up in the map as it was found" {
  expect names_in(apply_to(published_map(), "ref<po memo<ref")) == "ref<po queue ref<po gone"
}

test "a field can be renamed again, or back" {
  twice = apply_to(apply_to(published_map(), "team<queue"), "desk<team")
  expect names_in(twice) == "po desk<queue<team po gone"
  expect names_in(apply_to(twice, "queue<desk")) == "po queue<team<desk po gone"
}

test "fields can't merge, swap names or follow each other" {
  (file, name) = each(
    ("queue<po", "queue"),
    ("gone<po", "gone"),
    ("queue<po po<queue", "queue"),
    ("team<queue queue<po", "queue"),
  )

  expect apply_to(published_map(), file) fails Refusal {
    message: "field {name}: it can't be renamed from po, since the map already has both",
  }
}

test "a field can't become two" {
  expect apply_to(published_map(), "ref<po memo<po") fails Refusal {
    message: "field ref: it can't be renamed from po, since memo also was po",
  }
}

test "an old name goes to no other field, in that run or a later one" {
  later = apply_to(published_map(), "ref<po")
  (found, file) = each(
    (published_map(), "ref<po po"),
    (later, "ref<po po"),
    (later, "ref po"),
    (later, "po"),
    (later, "ref po<queue"),
  )

  expect apply_to(found, file) fails Refusal {
    message: "field po: that name is taken, since older maps use it for ref",
  }
}
