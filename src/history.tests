import random
import ./fields { Field }
import ./layout { Layout }
import ./map_file
import ./old_reader { Reader }
import ./planner
import ./read_back
import ./records { Records }
import ./samples { columns, random_field, random_pairs, pairs_in }
import ./writer

// One record for each pair, in which every value says which field it belongs to.
fn labeled_records(vendor: Layout, wanted: [Field]) -> Text {
  var text = (layout.fixed_columns + wanted.map(each => each.name)).join(",") + "\n"
  for pair in vendor.pairs {
    cells = wanted.map(each => if each.applies.has(pair) { each.name } else { "" })
    text.add("1,{pair.kind},{pair.status},{cells.join(",")}\n")
  }

  text
}

test "over many releases no field moves, and no map reads one field as another" (
  seed: u64,
  may_split: Bool,
) {
  var rng = random.new(seed), maps = List<Text>(), exports = List<Text>()
  var wanted = Map<Text, Field>(), published = ColumnMap([])
  var first_columns = Map<(Text, Pair?), Size>()
  vendor = Layout { pairs: pairs_in(random_pairs), columns: columns([:text(10); 3]) }
  for _ in 0..10 {
    // Remove one field, and add or redefine another.
    var changed = copy wanted
    _ = changed.swap_remove("f{rng.below(12)}")
    name = "f{rng.below(8)}"
    changed[name] = Field { ..random_field(edit rng, name), shape: :text(10) }

    current = changed.values()
    made = planner.plan(published, vendor.columns, current, may_split: may_split) catch _ {
      continue
    }

    for entry in made.map.entries {
      // Unless it may be split, a field has the same column on every pair.
      for pair in entry.held {
        key = (entry.field.name, if may_split { some(pair) } else { none })
        expect first_columns.get_or_insert(key, entry.column) == entry.column
      }
    }

    text = labeled_records(vendor, current)
    source = Records { text, vendor, wanted: current }
    (map_json, export_tsv) = (map_file.encode(made.map), writer.write(made.map, source))
    read_back.verify(map_json, export_tsv, source, made.left_out())
    maps.push(map_json)
    exports.push(export_tsv)
    published = map_file.parse(map_json)
    wanted = changed
  }

  for map_json in maps {
    for export_tsv in exports {
      var reader = Reader.open(map_json, export_tsv)
      while reader.next() is some(reading) {
        expect reading.values.all((name, value) => value == name)
      }
    }
  }
}
