// The records to export, which come as CSV with a column for each custom field.
import csv
import ./fields { Field }
import ./layout { Layout, Pair }
import ./refusal { Refusal }

// `values` has the value of each field that applies, which is empty if the field is blank. A field
// that isn't applicable isn't in it.
pub data Record { id: Text, pair: Pair, values: Map<Text, Text> }

// The text is parsed each time that it's used, since records take far more memory than their CSV.
pub data Records { text: Str, vendor: read Layout, wanted: [Field] }

// Passes on each record in order, and fails at the first that doesn't match the fields.
pub fn Records.for_each<E>(self, handle: fn(Record) fails E) {
  var reader = csv.named_reader(@text, ',') catch e { fail Refusal { message: "{e}" } }
  positions = @find_columns(reader.names)
  while next_row(edit reader) {
    record = @parse_row(reader.row, positions) catch problem {
      fail Refusal { message: "line {reader.line}: {problem.message}" }
    }

    handle(record)
  }
}

fn next_row(edit reader: csv.Reader) -> Bool {
  claim if succeeds {
    csv.Reader.next.calls.size == 1 and csv.Reader.next returned result
  }

  reader.next() catch e { fail Refusal { message: "{e}" } }
}

// Where each cell is in a row. `of_fields` is in the order of the fields.
data Positions { id: Size, kind: Size, status: Size, of_fields: List<Size> }

fn Records.find_columns(self, header: [Text]) -> Positions {
  claim if succeeds {
    [header[result.id], header[result.kind], header[result.status]] == ["id", "kind", "status"]
      and result.of_fields.size == @wanted.size
      and every at, field in @wanted { header.get(result.of_fields[at]) == field.name }
  }

  for name in header {
    if not layout.fixed_columns.has(name) and not @wanted.any(field => field.name == name) {
      fail Refusal { message: "the column {name} isn't one of the fields" }
    }
  }

  Positions {
    id: find_column(header, "id"),
    kind: find_column(header, "kind"),
    status: find_column(header, "status"),
    of_fields: @wanted.map(field => find_column(header, field.name)),
  }
}

fn find_column(header: [Text], name: Str) -> Size {
  claim if succeeds { header.get(result) == name }

  header.find_where(each => each == name) else fail Refusal { message: "there's no column {name}" }
}

// A field that applies has its cell as it is, and one that doesn't has no value and lost nothing.
spec fn has_cell(values: Map<Text, Text>, pair: Pair, field: Field, cell: Str) -> Bool {
  if field.applies.has(pair) {
    values.get(field.name) == cell and field.shape.allows(cell)
  } else {
    not values.has(field.name) and cell.is_empty()
  }
}

fn Records.parse_row(self, row: [Text], positions: Positions) -> Record {
  claim if succeeds {
    result.id == row[positions.id]
      and result.pair == Pair { kind: row[positions.kind], status: row[positions.status] }
  }

  claim if succeeds and fields.has_distinct_names(@wanted) {
    every at, field in @wanted {
      has_cell(result.values, result.pair, field, row[positions.of_fields[at]])
    }
  }

  pair = Pair { kind: row[positions.kind], status: row[positions.status] }
  if not @vendor.pairs.has(pair) {
    fail Refusal { message: "the layout has no kind and status {pair.text()}" }
  }

  var values = Map<Text, Text>()
  for at, field in @wanted {
    invariant if fields.has_distinct_names(@wanted) {
      (every done in 0..at {
        has_cell(values, pair, @wanted[done], row[positions.of_fields[done]])
      }) and every next in at..@wanted.size { not values.has(@wanted[next].name) }
    }

    value = row[positions.of_fields[at]]
    if field.applies.has(pair) {
      if not field.shape.allows(value) {
        fail Refusal {
          message: "{field.name} is {field.shape.describe()}, so it can't be \"{value}\"",
        }
      }

      values[field.name] = value
    } else if not value.is_empty() {
      fail Refusal { message: "{field.name} has a value, but doesn't apply to {pair.text()}" }
    }
  }

  Record { id: row[positions.id], pair, values }
}
