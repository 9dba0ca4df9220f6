// Checks that a client who moves from the old writer to the new one sees no difference.
import csv
import json { Json }
import random { Rng }
import ./column_map { ColumnMap }
import ./layout { Layout }
import ./map_file
import ./planner
import ./records { Records }
import ./samples { columns, field, pairs_in }
import ./shapes { TypeName }
import ./writer

type Value = Text where it.char_count() <= 40
type Kind = order | ticket | note

test "given the old writer's map, the export is the same byte for byte" (
  rows: List<(Text, Kind, Value)>,
) {
  vendor = Layout {
    pairs: pairs_in("order ticket note"),
    columns: columns([:text(80), :flag, :text(40)]),
  }

  wanted = [field("po", "order", :text(40)), field("queue", "ticket", :text(40))]
  var text = csv.Writer.for_programs(',')
  text.write_row(["id", "kind", "status", "po", "queue"])
  for (id, kind, value) in rows {
    (po, queue) =
      (if kind is :order { value } else { "" }, if kind is :ticket { value } else { "" })
    text.write_row([id, kind.name, "open", po, queue])
  }

  csv_text = text.take_text()
  source = Records { text: csv_text, vendor, wanted }
  var readings = List<Reading>()
  source.for_each(record => readings.push(Reading {
    id: record.id,
    kind: record.pair.kind,
    status: record.pair.status,
    values: record.values,
  }))

  // Left to itself, the planner puts both fields in the last column.
  afresh = planner.plan(ColumnMap([]), vendor.columns, wanted).map
  legacy = OldWriter.write(map_file.encode(afresh), readings)
  expect map_file.parse(legacy.map_json).entries.map(entry => entry.column) == [0, 2]

  kept = planner.plan(map_file.parse(legacy.map_json), vendor.columns, wanted).map
  expect writer.write(kept, source) == legacy.export_tsv
}

// The Go module's types, where none stands for nil, and a width of 0 for no width.
data GoMap { columns: List<GoColumn>, fields: List<GoField> }
data GoColumn { name: Text, type_name: TypeName, width: Int = 0 }

data GoField {
  name: Text,
  type_name: TypeName,
  width: Int = 0,
  column: Text = "",
  applies: Map<Text, List<Text>?>?,
}

GoMap is Json
GoColumn is Json { type_name as "type" }
GoField is Json { type_name as "type" }

fn has_width(type_name: TypeName) -> Bool { type_name is :text | :number }

// Has a field and a column of each type, in different orders. `stray` is a date's or a flag's
// width, which may be any number.
fn random_go_map(edit rng: Rng, types: [TypeName], stray: Int) -> GoMap {
  var map = GoMap { columns: [], fields: [] }
  for at, type_name in types {
    map.columns.push(GoColumn {
      name: "C{at}",
      type_name,
      width: if has_width(type_name) { 2 + rng.below(20) } else { stray },
    })

    map.fields.push(GoField {
      name: "f{at}",
      type_name,
      width: if has_width(type_name) { rng.below(3) } else { min(stray, rng.below(3)) },
      applies: if rng.below(4) == 0 { none } else { random_applies(edit rng) },
    })
  }

  rng.shuffle(edit map.columns)
  map
}

fn random_applies(edit rng: Rng) -> Map<Text, List<Text>?> {
  var applies = Map<Text, List<Text>?>()
  for kind in Kind.all {
    match rng.below(5) {
      0 => {}
      1 => applies[kind.name] = none
      2 => applies[kind.name] = some([])
      else => applies[kind.name] = some(["open"])
    }
  }

  applies
}

test "whatever map the old writer makes, it's read as the old writer meant it" (
  types: List<TypeName>,
  stray: i8,
  seed: u64,
) {
  var rng = random.new(seed)
  blanks = Kind.all.map(kind => Reading { id: "1", kind: kind.name, status: "open", values: Map() })
  legacy = OldWriter.write(json.encode(random_go_map(edit rng, types, stray)), blanks)
  (made, map) = (json.decode<GoMap>(legacy.map_json), map_file.parse(legacy.map_json))

  expect map.entries.size == types.size
  for at, go_field in made.fields {
    entry = map.entries[at]
    column = made.columns[entry.column]
    expect entry.field.name == go_field.name and column.name == go_field.column
    expect entry.field.shape.type_name() == go_field.type_name
    if has_width(go_field.type_name) {
      expect entry.field.shape.width()
        == if go_field.width == 0 { column.width } else { go_field.width }
    }
  }

  // The old export is blank just where a field applies.
  vendor = Layout { pairs: pairs_in("order ticket note"), columns: map.columns }
  wanted = map.entries.map(entry => entry.field).filter(each => not each.applies.is_empty())
  text = "id,kind,status"
    + wanted.map(each => ",{each.name}").join("")
    + "\n"
    + Kind.all.map(kind => "1,{kind.name},open" + ",".repeat(wanted.size) + "\n").join("")
  kept = planner.plan(map, vendor.columns, wanted).map
  expect kept.entries == map.entries
  expect writer.write(kept, Records { text, vendor, wanted }) == legacy.export_tsv

  saved = map_file.encode(kept)
  expect not saved.contains("null")
  resaved = json.decode<GoMap>(saved)
  expect resaved.columns.all(column => (column.width != 0) == has_width(column.type_name))
  expect resaved.fields.all(each => (each.width != 0) == has_width(each.type_name))
}
