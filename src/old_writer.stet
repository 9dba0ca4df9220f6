// The Go module's writer, which only the tests use. old_writer.go answers the port.
import glue
import ./old_reader { Reading }

pub data Written { map_json: Text, export_tsv: Text }

pub port OldWriter {
  // Takes the columns and the fields from a map, and chooses each field's column anew.
  write(map_json: Str, records: [Reading]) readonly -> Written fails glue.LibraryError
}
