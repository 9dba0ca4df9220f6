import ./samples { columns, field, pairs_in }
import ./shapes { Shape }

// As the Go module writes it.
const old_map = `{"columns":[{"name":"C0","type":"text","width":10},{"name":"C1","type":"date"}],`
  + `"fields":[{"name":"po","type":"text","width":10,"column":"C0","applies":{"order":["open"]}},`
  + `{"name":"due","type":"date","column":"C1","applies":{"order":["open","sent"]}}]}`

test "the old writer's map is read, and written again with the same members" {
  map = parse(old_map)
  expect map.columns == columns([:text(10), :date])
  expect map.entries
    == [Entry(field("po", "order"), 0), Entry(field("due", "order order/sent", :date), 1)]
  expect encode(map) == json.pretty(old_map) + "\n"
}

test "what a narrowed or removed field holds is saved" {
  var map = ColumnMap(columns([:text(10)]))
  map.place(Entry { field: field("po", "order"), column: 0, held: pairs_in("order quote") })
  map.place(Entry { field: field("gone", ""), column: 0, held: pairs_in("ticket") })
  expect parse(encode(map)).entries == map.entries
}

test "each of a split field's entries is saved with what it uses and reserves" {
  map = ColumnMap.of(columns([:text(10), :text(10)]), [
    Entry { field: field("po", "order"), column: 1, held: pairs_in("order quote") },
    Entry { field: field("po", ""), column: 0, held: pairs_in("ticket") },
  ])

  expect parse(encode(map)).entries == map.entries
  expect parse(encode(map).replace("ticket", each("order", "quote"))) fails Refusal { .. }
  expect parse(encode(map).replace(`"column": "C0"`, `"column": "C1"`)) fails Refusal {
    message: "field po: it's in the map twice",
  }
}

test "an entry's former names are saved" {
  renamed = old_map.replace(`["open"]}`, `["open"]},"formerly":["ref","po_number"]`)
  expect parse(renamed).entries.map(entry => entry.former_names) == [["ref", "po_number"], []]
  expect encode(parse(renamed)) == json.pretty(renamed) + "\n"
}

// The proof says what a map loads as, but not that it loads.
test "a saved map loads, whatever its names" (
  column: Name,
  name: Name,
  shape: Shape,
  applies: Set<Pair>,
  reserved: Set<Pair>,
  former_names: List<Name>,
) {
  if layout.fixed_columns.has(column) { return }  // A layout can't have such a column.
  var map = ColumnMap([Column { name: column, shape }])
  map.place(Entry {
    field: Field { name, shape, applies },
    column: 0,
    held: applies.union(reserved),
    former_names,
  })

  loaded = parse(encode(map))
  expect loaded.columns == map.columns and loaded.entries == map.entries
}

test "a map that was edited to break a rule is refused" {
  expect parse(old_map.replace(`"column":"C1"`, `"column":"C0"`)) fails Refusal {
    message: "fields po and due are both in column C0, and would meet on order/open",
  }

  expect parse(old_map.replace(`"column":"C1"`, `"column":"C2"`)) fails Refusal {
    message: "field due: the map has no column C2",
  }
}

test "deleting what a field has reserved frees that place" {
  narrowed = old_map.replace(`["open"]}`, `["open"]},"reserved":{"quote":["open"]}`)
  var held = parse(narrowed), freed = parse(old_map)
  expect held.place(Entry(field("memo", "quote"), 0)) fails Refusal { .. }
  expect freed.place(Entry(field("memo", "quote"), 0)) succeeds
}

test "a member that a save would lose is refused" {
  expect parse(old_map.replace(`"column":"C1"`, `"column":"C1","note":"x"`)) fails Refusal { .. }
}

fn refusal_of(source: Str) -> Text {
  _ = parse(source) catch e { return e.message }
  "accepted"
}

test "a map that lacks what it needs is refused" {
  (from, to, message) = each(
    (`"columns":[`, `"columns":null,"other":[`, `"columns": is null`),
    (`"fields":[`, `"fields":[null,`, `"fields[0]": is null`),
    (`,"applies":{"order":["open"]}`, "", `"fields[0].applies": is needed`),
    (`["open"]`, "[null]", `"fields[0].applies.*[0]": is null`),
    (`,"width":10}`, "}", "column C0: the type text needs a width"),
    (`"text","width":10}`, `"number"}`, "column C0: the type number needs a width"),
    (`"date"}`, `"date","width":"10"}`, `"columns[1].width": must be a whole number`),
  )

  expect refusal_of(old_map.replace(from, to)) == message
}

test "a width below 1 isn't taken for no width" {
  (width, next) = (each(0, -1), each("}", ","))  // A column's width is its last member.
  expect parse(old_map.replace(`"width":10` + next, "\"width\":{width}{next}")) fails Refusal { .. }
}

test "a damaged map is refused, or else reads back as it was understood" (at: u16, byte: u8) {
  var source = copy old_map.bytes
  source[Int(at) % source.size] = byte
  map = parse(source) catch _ { return }
  expect parse(encode(map)).entries == map.entries
}
