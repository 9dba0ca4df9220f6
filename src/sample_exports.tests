// Exports that the tests of several modules share.
import ./column_map { ColumnMap, Entry }
import ./fields { Field }
import ./layout { Layout }
import ./old_reader { Reader }
import ./records { Records }
import ./samples { columns, field, pairs_in }
import ./shapes { Shape }

// A client's inputs, and the map to export them with.
pub data Sample { vendor: Layout, wanted: List<Field>, csv: Text, map: ColumnMap }

pub fn Sample.source(self) -> Records { Records { text: @csv, vendor: @vendor, wanted: @wanted } }

// The rows have po for orders and queue for tickets, which share the first column and have its
// shape. Neither applies to notes.
pub fn sharing_a_column(shapes: [Shape], rows: Str) -> Sample {
  vendor = Layout { pairs: pairs_in("order ticket note"), columns: columns(shapes) }
  wanted: List<Field> = [field("po", "order", shapes[0]), field("queue", "ticket", shapes[0])]
  map = ColumnMap.of(vendor.columns, wanted.map(each => Entry(each, 0)))
  Sample { vendor, wanted, csv: "id,kind,status,po,queue\n{rows}", map }
}

// Has one record for each of the `random_pairs`, in which each field that applies has its label as
// its value.
pub fn labeled(map: ColumnMap, wanted: [Field], label_of: fn(Field) -> Text) -> Sample {
  vendor = Layout { pairs: pairs_in(samples.random_pairs), columns: map.columns }
  var csv = (layout.fixed_columns + wanted.map(each => each.name)).join(",") + "\n"
  for pair in vendor.pairs {
    cells = wanted.map(each => if each.applies.has(pair) { label_of(each) } else { "" })
    csv.add("1,{pair.kind},{pair.status},{cells.join(",")}\n")
  }

  Sample { vendor, wanted: copy wanted, csv, map }
}

// Has the old reader read every export with every map, and returns each name that it gave, with
// each value that it gave for that name.
pub fn read_with_every_map(maps: [Text], exports: [Text]) -> Set<(Text, Text)> {
  var seen = Set<(Text, Text)>()
  for map_json in maps {
    for export_tsv in exports {
      var reader = Reader.open(map_json, export_tsv)
      while reader.next() is some(reading) {
        for name, value in reading.values { seen.add((name, value)) }
      }
    }
  }

  seen
}
