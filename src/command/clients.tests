// Sample clients for the tests of the whole command, and what those expect of a run.
import json
import server/scenarios { CommandResult, read_file, run_command, write_file }
import ../old_reader { Reader }

pub const vendor_json = `{"kinds": {"order": ["open", "paid"], "ticket": ["open"]},`
  + `"columns": [{"name": "T1", "type": "text", "width": 10}]}`

pub const po = `{"name": "po", "type": "text", "width": 10, "kinds": ["order"]}`
pub const queue = `{"name": "queue", "type": "text", "width": 10, "kinds": ["ticket"]}`
pub const paid_on = `{"name": "paid_on", "type": "date", "statuses": ["paid"]}`

pub const first_export = "id\tkind\tstatus\tT1\n1\torder\topen\tA7\n2\tticket\topen\t\n"

pub fn text_entry(name: Str, width: Int, more: Str = "") -> Text {
  "\{\"name\": \"{name}\", \"type\": \"text\", \"width\": {width}{more}}"
}

pub fn text_field(name: Str, width: Int, kinds: List<Text>) -> Text {
  text_entry(name, width, ", \"kinds\": {json.encode(kinds)}")
}

pub fn published_text(name: Str, width: Int, column: Str, applies: Str) -> Text {
  text_entry(name, width, ", \"column\": \"{column}\", \"applies\": {applies}")
}

// The client's columns are T1, T2 and so on, of these widths.
pub fn write_client(widths: [Int], wanted: [Text], rows: Str, published_fields: [Text] = []) {
  kinds = `{"invoice": ["open", "paid"], "order": ["open"], "ticket": ["open"]}`
  spare = List.filled_by(widths.size, at => text_entry("T{at + 1}", widths[at])).join(", ")
  write_file("layout", "\{\"kinds\": {kinds}, \"columns\": [{spare}]}")
  write_file("fields", "[{wanted.join(", ")}]")
  write_file("records", "id,kind,status,{rows}")
  if published_fields.is_empty() { return }
  entries = published_fields.join(", ")
  write_file("out/map.json", "\{\"columns\": [{spare}], \"fields\": [{entries}]}")
}

pub fn edit_file(path: Str, from: Str, to: Str) {
  write_file(path, (read_file(path) else panic("it was written")).replace(from, to))
}

pub fn client_files() -> (Text?, Text?) { (read_file("out/map.json"), read_file("out/export.tsv")) }

// Returns what a client gets from the folder's two files, or none if there's no export.
pub fn read_by_client(export: Path = "out/export.tsv") -> Text? {
  map_json = read_file("out/map.json") else panic("a published map is never lost")
  var reader = Reader.open(map_json, try read_file(export.display())), found = List<Text>()
  while reader.next() is some(reading) {
    found.push(reading.id)
    for name, value in reading.values { found.push("{name}={value}") }
  }

  found.join(" ")
}

pub fn expect_placed(description: Str, placed: Str, exit_code: Int = 0, options: Str = "") {
  expect run_command("layout fields records out {options}") == CommandResult {
    exit_code,
    stdout: "{description}\n\nPlaced {placed}, and the old reader read every value back. "
      + "Wrote map.json and export.tsv.\n",
  }

  expect read_file("out/map.json") is some(saved) and not saved.contains("null")
}

// Expects the command to be refused with this message, and to leave the client's files alone.
pub fn expect_refused(arguments: Str, message: Str) {
  before = client_files()
  expect run_command(arguments)
    == CommandResult { exit_code: 2, stderr: "spare-columns: {message}\n" }
  expect client_files() == before
}

pub fn publish_first() {
  expect run_command("layout fields records out --new-client") == CommandResult {
    stdout: "T1 text(10): po (new), queue (new)\n\n"
      + "Placed 2 of 2 fields, and the old reader read every value back. "
      + "Wrote map.json and export.tsv.\n",
  }
}

// Ways for the second release's layout to differ from the first's.
pub table LayoutChange | from: Str | to: Str                               | keeps_export: Bool {
  unchanged            | `10}`     | `10}`                                 | true
  widened_column       | `10}`     | `20}`                                 | true
  narrowed_column      | `10}`     | `1}`                                  | false
  added_column         | `10}`     | `10}, {"name": "D1", "type": "date"}` | false
}

// Writes the inputs of a second release, which narrows both fields, and returns its
// command line.
pub fn second_release(change: LayoutChange) -> Text {
  write_file("layout", vendor_json.replace(change.from, change.to))
  write_file("fields", "[{po}, {queue}]".replace("10", "1"))
  write_file("records", "id,kind,status,po,queue\n3,order,paid,B,\n")
  "layout fields records out"
}

pub fn lost_map_of_aside(name: Str) -> Text {
  "the folder has a set-aside export, out/{name}, but no map.json. Put back the map that it was "
    + "written with, or its published fields could move"
}
