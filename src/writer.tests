import ./column_map { Entry }
import ./layout { Layout }
import ./sample_exports { sharing_a_column }
import ./samples { columns, field, pairs_in }

fn export_of(rows: Str) -> Text {
  sample = sharing_a_column([:text(10), :flag], rows)
  write(sample.map, sample.source())
}

const header = "id\tkind\tstatus\tC0\tC1\n"

test "a shared column has the value of whichever field applies" {
  expect export_of("1,order,open,A7,\n2,ticket,open,,sales\n")
    == header + "1\torder\topen\tA7\t\\N\n2\tticket\topen\tsales\t\\N\n"
}

test "blank, not applicable and a value that looks like it are all different" {
  expect export_of("1,order,open,,\n2,note,open,,\n3,order,open,\\N,\n")
    == header + "1\torder\topen\t\t\\N\n2\tnote\topen\t\\N\t\\N\n3\torder\topen\t\\\\N\t\\N\n"
}

test "a value can't end its cell or its line" {
  expect export_of("a\tb,order,open,\"\t\r\n\\t\",\n")
    == header + "a\\tb\torder\topen\t\\t\\r\\n\\\\t\t\\N\n"
}

test "with no records there's just the header" { expect export_of("") == header }

test "a split field's value is in the column that it has for that record" {
  vendor = Layout { pairs: pairs_in("order ticket"), columns: columns([:text(10), :text(10)]) }
  entries = [Entry(field("po", "order"), 1), Entry(field("po", "ticket"), 0)]
  text = "id,kind,status,po\n1,order,open,A7\n2,ticket,open,\n"
  source = Records { text, vendor, wanted: [field("po", "order ticket")] }
  expect write(ColumnMap.of(vendor.columns, entries), source)
    == header + "1\torder\topen\t\\N\tA7\n2\tticket\topen\t\t\\N\n"
}
