import csv
import ./column_map { ColumnMap, Entry }
import ./fields { Field }
import ./layout { Column, Layout, Pair }
import ./map_file
import ./sample_exports { sharing_a_column }
import ./samples { field, pairs_in }
import ./shapes { Shape }
import ./writer

// Exports the rows with po and queue in one column, and verifies that after making a change to it.
fn verify_export(rows: Str, shape: Shape = :text(10), from: Str = "id", to: Str = "id") {
  sample = sharing_a_column([shape], rows)
  export_tsv = writer.write(sample.map, sample.source()).replace(from, to)
  verify(map_file.encode(sample.map), export_tsv, sample.source(), Set())
}

fn order_row(id: Str, po: Str) -> Text {
  var out = csv.Writer.for_programs(',')
  out.write_row([id, "order", "open", po, ""])
  out.take_text()
}

table Awkward | text: Str {
  backslash   | `\`
  n           | "N"
  t           | "t"
  tab         | "\t"
  line_feed   | "\n"
  cr          | "\r"
  quote       | "\""
  space       | " "
  zero        | "\u{0}"
  bom         | "\u{feff}"
  emoji       | "😀"
}

test "text made of awkward characters reads back" (parts: List<Awkward>) {
  value = parts.map(part => part.text).join("")
  verify_export(order_row(value, value), :text(max(parts.size, 1)))
}

test "a column, a field, a kind and a status may have awkward names" (parts: List<Awkward>) {
  name = "x" + parts.map(part => part.text).join("")
  pairs = Set.of([Pair { kind: name, status: name }])
  vendor = Layout { pairs, columns: [Column { name, shape: :flag }] }
  wanted = [Field { name, shape: :flag, applies: pairs }]
  var map = ColumnMap(vendor.columns), out = csv.Writer.for_programs(',')
  map.place(Entry(wanted[0], 0))
  out.write_row(["id", "kind", "status", name])
  out.write_row(["", name, name, "Y"])

  text = out.take_text()
  source = Records { text, vendor, wanted }
  expect writer.write(map, source).ends_with("\tY\n")
  verify(map_file.encode(map), writer.write(map, source), source, Set())
}

test "any value that a shape allows reads back" (id: Text, value: Text, shape: Shape) {
  if shape.allows(value) { verify_export(order_row(id, value), shape) }
}

test "the old reader takes the extreme dates and numbers that are allowed here" {
  verify_export(order_row("1", each("0000-02-29", "0001-01-01", "9999-12-31", "")), :date)
  verify_export(order_row("1", each("-0", "007.500", "9".repeat(40))), :number(40))
}

const three_rows = "1,order,open,A7,\n2,ticket,open,,\n3,note,open,,\n"

test "a changed value, id or status is noticed" {
  verify_export(three_rows)
  (from, to) = each(("A7", "A7 "), ("A7", ""), ("\n1\t", "\n01\t"), ("open\tA7", "paid\tA7"))
  expect verify_export(three_rows, from: from, to: to) fails Mismatch {
    message: "record 1 reads back differently",
  }
}

test "a blank that became not applicable is noticed" {
  expect verify_export(three_rows, from: "\t\n", to: "\t\\N\n") fails Mismatch {
    message: "record 2 reads back differently",
  }
}

test "a lost or an added record is noticed" {
  last = "3\tnote\topen\t\\N\n"
  expect verify_export(three_rows, from: last, to: "") fails Mismatch {
    message: "record 3 is missing",
  }

  expect verify_export(three_rows, from: last, to: last + last) fails Mismatch {
    message: "record 3 is extra",
  }
}

test "the old reader's own complaint is passed on" {
  expect verify_export(three_rows, from: "A7", to: "A\t7") fails Mismatch {
    message: "line 2: expected 4 cells, but found 5",
  }
}

test "only the fields that were left out may be absent" {
  vendor = Layout { pairs: pairs_in("order"), columns: [] }
  source = Records {
    text: "id,kind,status,po\n1,order,open,\n",
    vendor,
    wanted: [field("po", "order")],
  }

  map = ColumnMap(vendor.columns)
  verify(map_file.encode(map), writer.write(map, source), source, Set.of(["po"]))
  expect verify(map_file.encode(map), writer.write(map, source), source, Set()) fails Mismatch {
    ..,
  }
}
