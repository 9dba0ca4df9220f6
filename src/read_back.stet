// Checks a map and an export by having the old reader read them.
import csv
import glue
import ./old_reader { Reader, Reading }
import ./records { Record, Records }

pub data Mismatch { message: Text }

// Fails unless the old reader gives back exactly the source's records, in order, with every field
// but those in `left_out`. The reader gets nothing but the two files' own text.
pub fn verify(map_json: Str, export_tsv: Str, source: Records, left_out: Set<Text>) {
  claim before Reader.open(map, export) { map == map_json and export == export_tsv }
  claim before Records.for_each(given, _) { identical(given, source) }

  // The writer goes through the rows in the same way, so comparing can't show that one was skipped
  // or changed. Each row of the source's text is parsed as it is, by the header's columns.
  claim before csv.named_reader(text, _, _) { text == source.text }
  claim before Records.find_columns(given, header) {
    identical(given, source) and last csv.named_reader returned rows and header == rows.names
  }

  claim before Records.parse_row(given, row, positions) {
    identical(given, source)
      and last csv.Reader.next(rows) returned true
      and row == rows.row
      and last Records.find_columns returned found
      and identical(found, positions)
  }

  claim if succeeds {
    records.next_row.calls.size == Records.parse_row.calls.size + 1
      and last csv.Reader.next returned false
  }

  // Each record is compared with the reader's next one, and neither has any left over.
  claim before is_same(record, reading, excused) {
    last Records.parse_row returned parsed
      and identical(parsed, record)
      and last Reader.next returned some(next)
      and identical(next, reading)
      and identical(excused, left_out)
  }

  claim if succeeds {
    Records.for_each returned _
      and is_same never returned false
      and is_same.calls.size == Records.parse_row.calls.size
      and Reader.next.calls.size == is_same.calls.size + 1
      and last Reader.next returned none
  }

  compare(map_json, export_tsv, source, left_out) catch glue.LibraryError(e) {
    fail Mismatch { message: e.message }
  }
}

fn compare(map_json: Str, export_tsv: Str, source: Records, left_out: Set<Text>) {
  var reader = Reader.open(map_json, export_tsv)
  source.for_each(record => {
    reading = reader.next() else fail Mismatch { message: "record {record.id} is missing" }
    if not is_same(record, reading, left_out) {
      fail Mismatch { message: "record {record.id} reads back differently" }
    }
  })

  if reader.next() is some(extra) { fail Mismatch { message: "record {extra.id} is extra" } }
}

fn is_same(record: Record, reading: Reading, left_out: Set<Text>) -> Bool {
  claim if result {
    reading.id == record.id
      and reading.kind == record.pair.kind
      and reading.status == record.pair.status
  }

  // A blank is some("") and "not applicable" is none, so this tells them apart.
  claim if result {
    every name: Text {
      reading.values.get(name) == if left_out.has(name) { none } else { record.values.get(name) }
    }
  }

  reading.id == record.id
    and reading.kind == record.pair.kind
    and reading.status == record.pair.status
    and record.values.all((name, value) => left_out.has(name) or reading.values.get(name) == value)
    and reading.values.all((name, _) => record.values.has(name) and not left_out.has(name))
}
