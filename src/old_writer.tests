// Checks that a client who moves from the old writer to the new one sees no difference.
import csv
import ./column_map { ColumnMap }
import ./layout { Layout }
import ./map_file
import ./planner
import ./records { Records }
import ./samples { columns, field, scope }
import ./writer

type Value = Text where it.char_count() <= 40
type Kind = order | ticket | note

test "given the old writer's map, the export is the same byte for byte" (
  rows: List<(Text, Kind, Value)>,
) {
  vendor = Layout {
    situations: scope("order ticket note"),
    columns: columns([:text(80), :flag, :text(40)]),
  }

  wanted = [field("po", "order", :text(40)), field("queue", "ticket", :text(40))]
  var text = csv.Writer.for_programs(',')
  text.write_row(["id", "kind", "status", "po", "queue"])
  for (id, kind, value) in rows {
    (po, queue) =
      (if kind is :order { value } else { "" }, if kind is :ticket { value } else { "" })
    text.write_row([id, kind.name, "open", po, queue])
  }

  csv_text = text.take_text()
  source = Records { text: csv_text, vendor, wanted }
  var readings = List<Reading>()
  source.for_each(record => readings.push(Reading {
    id: record.id,
    kind: record.situation.kind,
    status: record.situation.status,
    values: record.values,
  }))

  // Left to itself, the planner puts both fields in the last column.
  afresh = planner.plan(ColumnMap([]), vendor.columns, wanted).map
  legacy = OldWriter.write(map_file.encode(afresh), readings)
  expect map_file.parse(legacy.map_json).placements.map(placement => placement.column) == [0, 2]

  kept = planner.plan(map_file.parse(legacy.map_json), vendor.columns, wanted).map
  expect writer.write(kept, source) == legacy.contents
}
