// Writes an export in the vendor's format, which legacy/format.go describes.
import ./column_map { ColumnMap }
import ./layout
import ./records { Record, Records }

const not_applicable = `\N`

pub fn write(map: ColumnMap, source: Records) -> Text {
  header = layout.fixed_columns + map.columns.map(column => column.name)
  var output = header.map(name => escaped(name)).join("\t") + "\n"
  source.for_each(record => add_line(edit output, map, record))
  output
}

fn add_line(edit output: Text, map: ColumnMap, record: Record) {
  pair = record.pair
  output.add("{escaped(record.id)}\t{escaped(pair.kind)}\t{escaped(pair.status)}")
  for cell in spare_cells(map, record) {
    output.push('\t')
    if cell is some(value) { output.add(escaped(value)) } else { output.add(not_applicable) }
  }

  output.push('\n')
}

// Returns the record's value for each spare column, or none where nothing applies.
fn spare_cells(map: ColumnMap, record: Record) -> List<Text?> {
  claim result.size == map.columns.size

  // Each field that applies has its own value in its column, so none overwrites another's.
  claim every entry in map.entries {
    if entry.field.applies.has(record.pair) {
      result[entry.column] == record.values.get(entry.field.name)
    }
  }

  // A column that no field uses for this record is not applicable, and never blank.
  claim every column, cell in result {
    cell is none or any entry in map.entries {
      entry.column == column and entry.field.applies.has(record.pair)
    }
  }

  var cells = List<Text?>.filled(map.columns.size, none)
  for entry in map.entries {
    if entry.field.applies.has(record.pair) {
      cells[entry.column] = record.values.get(entry.field.name)
    }
  }

  cells
}

// The backslash has to go first, since the others add one.
fn escaped(value: Str) -> Text {
  value.replace(`\`, `\\`).replace("\t", `\t`).replace("\n", `\n`).replace("\r", `\r`)
}
