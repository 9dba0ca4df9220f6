import random
import ./fields { Field }
import ./map_file
import ./planner
import ./read_back
import ./sample_exports { labeled, read_with_every_map }
import ./samples { columns, random_field }
import ./writer

test "over many releases no field moves, and no map reads one field as another" (
  seed: u64,
  may_split: Bool,
) {
  var rng = random.new(seed), maps = List<Text>(), exports = List<Text>()
  var wanted = Map<Text, Field>(), published = ColumnMap([])
  var first_columns = Map<(Text, Pair?), Size>()
  spare = columns([:text(10); 3])
  for _ in 0..10 {
    // Remove one field, and add or redefine another.
    var changed = copy wanted
    _ = changed.swap_remove("f{rng.below(12)}")
    name = "f{rng.below(8)}"
    changed[name] = Field { ..random_field(edit rng, name), shape: :text(10) }

    current = changed.values()
    made = planner.plan(published, spare, current, may_split: may_split) catch _ { continue }

    for entry in made.map.entries {
      // Unless it may be split, a field has the same column on every pair.
      for pair in entry.held {
        key = (entry.field.name, if may_split { some(pair) } else { none })
        expect first_columns.get_or_insert(key, entry.column) == entry.column
      }
    }

    sample = labeled(made.map, current, each => each.name)
    source = sample.source()
    (map_json, export_tsv) = (map_file.encode(made.map), writer.write(made.map, source))
    read_back.verify(map_json, export_tsv, source, made.left_out())
    maps.push(map_json)
    exports.push(export_tsv)
    published = map_file.parse(map_json)
    wanted = changed
  }

  expect read_with_every_map(maps, exports).all(((name, value)) => value == name)
}
