import ./samples { columns, field, pairs_in }

fn with_po() -> ColumnMap {
  var map = ColumnMap(columns([:text(10), :date]))
  map.place(Entry(field("po", "invoice/open invoice/paid"), 0))
  map
}

test "fields that never meet share a column" {
  var map = with_po()
  map.place(Entry(field("queue", "ticket/open"), 0))
  map.place(Entry(field("voided_on", "invoice/void", :date), 0))
  expect map.entries.map(entry => entry.column) == [0, 0, 0]
}

test "fields that meet need different columns" {
  var map = with_po()
  paid_on = field("paid_on", "order/paid invoice/paid", :date)
  expect map.place(Entry(paid_on, 0)) fails Refusal {
    message: "fields po and paid_on are both in column C0, and would meet on invoice/paid",
  }

  map.place(Entry(paid_on, 1))
  expect map.entries[1..] == [Entry(paid_on, 1)]
}

test "a field needs a column that exists and can carry it, and is in it only once" {
  var map = with_po()
  expect map.place(Entry(field("memo", "ticket", :text(11)), 0)) fails Refusal {
    message: "field memo is text(11), which doesn't fit its column C0, text(10)",
  }

  expect map.place(Entry(field("memo", "ticket"), 2)) fails Refusal {
    message: "field memo: its column isn't in the layout",
  }

  expect map.place(Entry(field("po", "ticket"), 0)) fails Refusal {
    message: "field po: it's in the map twice",
  }
}

test "a field may have another column, on pairs for which it has none yet" {
  var map = ColumnMap(columns([:text(10); 3]))
  map.place(Entry { field: field("po", "invoice"), column: 0, held: pairs_in("invoice quote") })
  map.place(Entry(field("po", "order"), 1))

  taken = each("invoice", "quote")
  second = Entry { field: field("po", each(taken, "")), column: 2, held: pairs_in(taken) }
  expect map.place(second) fails Refusal {
    message: "field po: it's in both C0 and C2 on {taken}/open",
  }
}

test "a name that one field has had is no other's, though they never meet" {
  order = Entry { ..Entry(field("order", "order"), 0), former_names: ["ref", "po"] }
  other = each(Entry(field("po", "ticket"), 0), Entry {
    ..Entry(field("queue", ""), 1),
    former_names: ["po"],
  })

  entries = each([order, other], [other, order])
  (first, second) = (entries[0].field.name, entries[1].field.name)
  expect ColumnMap.of(with_po().columns, entries) fails Refusal {
    message: "fields {first} and {second} have both had the name po",
  }
}
