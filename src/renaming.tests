import random
import ./layout { Layout }
import ./map_file
import ./planner
import ./sample_exports { labeled, read_with_every_map }
import ./samples { columns, field, pairs_in, random_field }
import ./writer

// po is split, and only reserves its second column. gone was removed.
fn published_map() -> ColumnMap {
  ColumnMap.of(columns([:text(10), :text(10)]), [
    Entry(field("po", "order"), 0),
    Entry(field("queue", "ticket"), 0),
    Entry { field: field("po", ""), column: 1, held: pairs_in("ticket") },
    Entry { field: field("gone", ""), column: 1, held: pairs_in("order") },
  ]) catch e {
    panic("{e.message}")
  }
}

// Parses a fields file that has these names and renames, and applies it, as a run does.
pub fn parse_and_apply(published: ColumnMap, wanted: [Field], renames: [Rename]) -> ColumnMap {
  definitions = wanted.map(each => {
    rename = renames.first_where(given => given.name == each.name)
    member = if rename is some(given) { ", \"was\": \"{given.was}\"" } else { "" }
    "\{\"name\": \"{each.name}\", \"type\": \"flag\"{member}}"
  })

  // Renaming goes by names alone, so any type and layout will do.
  vendor = Layout { pairs: pairs_in("order"), columns: [] }
  file = fields.parse("[{definitions.join(", ")}]", vendor)
  expect file.renames == renames
  apply(published, file.fields, file.renames)
}

// Applies a fields file such as "queue ref<po", in which ref was po.
fn apply_to(published: ColumnMap, file: Str) -> ColumnMap {
  renames = file.words().filter_map(word => {
    (name, was) = word.cut('<')
    Rename { name, was: try was }
  })

  parse_and_apply(published, file.words().map(word => field(word.cut('<').0, "order")), renames)
}

fn names_in(map: ColumnMap) -> Text {
  map.entries.map(entry => ([entry.field.name] + entry.former_names).join("<")).join(" ")
}

test "each of a field's entries takes the new name, and keeps its place" {
  entries = published_map().entries
  expect apply_to(published_map(), "queue ref<po").entries == [
    Entry { ..entries[0], field: field("ref", "order"), former_names: ["po"] },
    entries[1],
    Entry { ..entries[2], field: field("ref", ""), former_names: ["po"] },
    entries[3],
  ]
}

test "several fields can be renamed at once, and so can one that was removed" {
  expect names_in(apply_to(published_map(), "back<gone team<queue po"))
    == "po team<queue po back<gone"
}

test "a was that's unknown, or is one of the field's own former names, is ignored" {
  published = apply_to(apply_to(published_map(), "code<po"), "ref<code")
  file = each("ref<po", "ref<code", "ref<old", "memo<old note<old")
  expect apply_to(published, file).entries == published.entries
}

test "a was can't be another field's former name, even if that field was removed" {
  published = apply_to(published_map(), "ref<po left<gone")
  (was, owner) = each(("po", "ref"), ("gone", "left"))
  (name, others) = (each("queue", "memo"), each("", " ref", " code<ref"))
  expect apply_to(published, "{name}<{was}{others}") fails Refusal {
    message: "field {name}: it can't be renamed from {was}, since that's a former name of {owner}",
  }
}

test "a was can't be another field in the file, whatever the map has" {
  (file, name, was) = each(
    ("memo<note note", "memo", "note"),
    ("ref<po memo<ref", "memo", "ref"),
    ("ref<po po", "ref", "po"),
    ("queue<po po<queue", "queue", "po"),
    ("team<queue queue<po", "team", "queue"),
  )

  published = each(ColumnMap([]), published_map(), apply_to(published_map(), "ref<po"))
  expect apply_to(published, file) fails Refusal {
    message: "field {name}: \"was\" can't be {was}, which is another field in this file",
  }
}

test "a field can be renamed again, or back" {
  twice = apply_to(apply_to(published_map(), "team<queue"), "desk<team")
  expect names_in(twice) == "po desk<queue<team po gone"
  expect names_in(apply_to(twice, "queue<desk")) == "po queue<team<desk po gone"
}

test "fields can't merge" {
  name = each("queue", "gone")
  expect apply_to(published_map(), "{name}<po") fails Refusal {
    message: "field {name}: it can't be renamed from po, since the map already has both",
  }
}

test "a field can't become two" {
  expect apply_to(published_map(), "ref<po memo<po") fails Refusal {
    message: "field ref: it can't be renamed from po, since memo also was po",
  }
}

test "an old name goes to no other field in a later run" {
  expect apply_to(
    apply_to(published_map(), "ref<po"),
    each("ref po", "po", "ref po<queue"),
  ) fails Refusal { message: "field po: that name is taken, since older maps use it for ref" }
}

// A field gets a tag when it's first published, and takes it along when it's renamed.
test "whatever is renamed, every map reads a name in every export as the same field" (
  seed: u64,
  may_split: Bool,
) {
  var rng = random.new(seed), published = ColumnMap(columns([:text(10); 3]))
  var last_tags = Map<Text, Text>(), maps = List<Text>(), exports = List<Text>()
  for release in 0..16 {
    var wanted = List<Field>(), renames = List<Rename>(), tags = copy last_tags
    for name in Set.of(List.filled_by(3, _ => "f{rng.below(12)}")) {
      wanted.push(Field { ..random_field(edit rng, name), shape: :text(10) })
      was = "f{rng.below(12)}"
      if was == name or rng.below(2) == 0 { continue }
      renames.push(Rename { name, was })
      if last_tags.get(was) is some(tag) {
        _ = tags.swap_remove(was)
        tags[name] = tag
      }
    }

    renamed_map = parse_and_apply(published, wanted, renames) catch _ { continue }
    made = planner.plan(renamed_map, published.columns, wanted, may_split: may_split) catch _ {
      continue
    }

    for entry in made.map.entries {
      _ = tags.get_or_insert(entry.field.name, "{entry.field.name}.{release}")
    }

    map_json = map_file.encode(made.map)
    maps.push(map_json)
    sample = labeled(made.map, wanted, each => tags.get(each.name) else "")
    exports.push(writer.write(made.map, sample.source()))
    (published, last_tags) = (map_file.parse(map_json), tags)
  }

  var meanings = Map<Text, Text>()
  for (name, tag) in read_with_every_map(maps, exports) {
    expect meanings.get_or_insert(name, tag) == tag
  }
}
