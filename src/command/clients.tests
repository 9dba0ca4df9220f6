// Sample clients for the tests of the whole command, and what those expect of a run.
import json
import server/scenarios { CommandResult, read_file, run_command, write_file }
import ../old_reader { Reader }

// A client's three inputs, and the entries of the map that they already have, if any. All but the
// records are JSON.
pub data Client {
  kinds: Text = `{"invoice": ["open", "paid"], "order": ["open"], "ticket": ["open"]}`,
  columns: List<Text> = text_columns([10, 20]),
  fields: List<Text>,
  records: Text,
  published: List<Text> = [],
}

// Writes the inputs as layout, fields and records, each followed by the suffix. The folder is out,
// and it's left alone unless there are `published` entries.
pub fn Client.write(self, suffix: Str = "") {
  write_file("layout{suffix}", "\{\"kinds\": {@kinds}, \"columns\": [{@columns.join(", ")}]}")
  write_file("fields{suffix}", "[{@fields.join(", ")}]")
  write_file("records{suffix}", @records)
  if not @published.is_empty() { write_map(@columns, "[{@published.join(", ")}]") }
}

pub fn write_map(columns: [Text], entries: Str) {
  write_file("out/map.json", "\{\"columns\": [{columns.join(", ")}], \"fields\": {entries}}")
}

// They're T1, T2 and so on, of these widths.
pub fn text_columns(widths: [Int]) -> List<Text> {
  List.filled_by(widths.size, at => text_json("T{at + 1}", widths[at]))
}

// Defines a column or a field whose type is text. `more` has any other members.
pub fn text_json(name: Str, width: Int, more: Str = "") -> Text {
  "\{\"name\": \"{name}\", \"type\": \"text\", \"width\": {width}{more}}"
}

pub fn text_field(name: Str, width: Int, kinds: List<Text>) -> Text {
  text_json(name, width, ", \"kinds\": {json.encode(kinds)}")
}

pub fn published_entry(name: Str, width: Int, column: Str, applies: Str) -> Text {
  text_json(name, width, ", \"column\": \"{column}\", \"applies\": {applies}")
}

pub fn edit_file(path: Str, from: Str, to: Str) {
  write_file(path, (read_file(path) else panic("it was written")).replace(from, to))
}

pub fn client_files() -> (Text?, Text?) { (read_file("out/map.json"), read_file("out/export.tsv")) }

// Returns what a client gets from the folder's two files, or none if there's no export.
pub fn read_by_client(export: Path = "out/export.tsv") -> Text? {
  map_json = read_file("out/map.json") else panic("a published map is never lost")
  var reader = Reader.open(map_json, try read_file(export.display())), found = List<Text>()
  while reader.next() is some(reading) {
    found.push(reading.id)
    for name, value in reading.values { found.push("{name}={value}") }
  }

  found.join(" ")
}

pub fn expect_placed(description: Str, placed: Str, exit_code: Int = 0, options: Str = "") {
  expect run_command("layout fields records out {options}") == CommandResult {
    exit_code,
    stdout: "{description}\n\nPlaced {placed}, and the old reader read every value back. "
      + "Wrote map.json and export.tsv.\n",
  }

  expect read_file("out/map.json") is some(saved) and not saved.contains("null")
}

// Expects the command to be refused with this message, and to leave the client's files alone.
pub fn expect_refused(arguments: Str, message: Str) {
  before = client_files()
  expect run_command(arguments)
    == CommandResult { exit_code: 2, stderr: "spare-columns: {message}\n" }
  expect client_files() == before
}

pub const po = `{"name": "po", "type": "text", "width": 10, "kinds": ["order"]}`
pub const queue = `{"name": "queue", "type": "text", "width": 10, "kinds": ["ticket"]}`
pub const paid_on = `{"name": "paid_on", "type": "date", "statuses": ["paid"]}`

// Every machine starts with this client's inputs.
pub const first_client = Client {
  kinds: `{"order": ["open", "paid"], "ticket": ["open"]}`,
  columns: text_columns([10]),
  fields: [po, queue],
  records: "id,kind,status,po,queue\n1,order,open,A7,\n2,ticket,open,,\n",
}

// It has these too, with the suffix 2. There's only room for one of their fields.
pub const crowded_client = Client {
  ..first_client,
  fields: [paid_on, po],
  records: "id,kind,status,po,paid_on\n3,order,paid,B8,2027-01-09\n",
}

pub const first_export = "id\tkind\tstatus\tT1\n1\torder\topen\tA7\n2\tticket\topen\t\n"

pub fn publish_first() {
  expect run_command("layout fields records out --new-client") == CommandResult {
    stdout: "T1 text(10): po (new), queue (new)\n\n"
      + "Placed 2 of 2 fields, and the old reader read every value back. "
      + "Wrote map.json and export.tsv.\n",
  }
}

// Ways for the second release's layout to differ from the first's.
pub table LayoutChange | width: Int | adds_column: Bool | keeps_export: Bool {
  unchanged            | 10         | false             | true
  widened_column       | 20         | false             | true
  narrowed_column      | 1          | false             | false
  added_column         | 10         | true              | false
}

pub const date_column = `{"name": "D1", "type": "date"}`

// The first client's next release, which narrows both fields.
pub fn second_client(change: LayoutChange) -> Client {
  Client {
    ..first_client,
    columns: text_columns([change.width]) + if change.adds_column { [date_column] } else { [] },
    fields: [text_field("po", 1, ["order"]), text_field("queue", 1, ["ticket"])],
    records: "id,kind,status,po,queue\n3,order,paid,B,\n",
  }
}

// Writes that release's inputs, and returns its command line.
pub fn second_release(change: LayoutChange) -> Text {
  second_client(change).write()
  "layout fields records out"
}

pub fn lost_map_of_aside(name: Str) -> Text {
  "the folder has a set-aside export, out/{name}, but no map.json. Put back the map that it was "
    + "written with, or its published fields could move"
}
