// The Go module's reader, which is the one that clients use. old_reader.go answers the port.
import glue

// A field that isn't applicable isn't in `values`.
pub data Reading { id: Text, kind: Text, status: Text, values: Map<Text, Text> }

pub foreign type Reader

pub port OldReader {
  Reader.open(map_json: Str, export_tsv: Str) -> Reader fails glue.LibraryError

  // Returns none after the last record.
  Reader.next(edit self) -> Reading? fails glue.LibraryError
}
