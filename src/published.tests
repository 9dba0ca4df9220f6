import ./samples { columns, field, scope }

fn shared_column() -> ColumnMap {
  var map = ColumnMap(columns([:text(10), :text(20)]))
  map.place(Placement(field("po", "invoice order"), 0))
  map.place(Placement(field("queue", "ticket"), 0))
  map
}

fn changed_to(wanted: [Field]) -> ColumnMap {
  carry_over(shared_column(), shared_column().columns, wanted)
}

test "the order of the fields doesn't move them" {
  expect changed_to([field("queue", "ticket"), field("po", "invoice order")]).placements
    == shared_column().placements
}

test "a field takes its new definition, and keeps holding what it gave up" {
  po = field("po", "invoice quote", :number(8))
  expect changed_to([po]).placements == [
    Placement { field: po, column: 0, held: scope("invoice order quote") },
    Placement { field: field("queue", ""), column: 0, held: scope("ticket") },
  ]
}

test "a removed field that comes back gets its old column" {
  without = changed_to([])
  again = carry_over(without, without.columns, [field("queue", "ticket")])
  expect again.find("queue") == Placement(field("queue", "ticket"), 0)
}

test "a field isn't moved when it outgrows its column, though another is free" {
  expect changed_to([field("po", "invoice order", :text(11))]) fails Refusal {
    message: "field po is text(11), which doesn't fit its column C0, text(10)",
  }
}

test "a field can't grow into what another has, or once had" {
  po = field("po", each("invoice order", "invoice"))
  expect changed_to([po, field("queue", "ticket order")]) fails Refusal {
    message: "fields po and queue are both in column C0, and would meet on order/open",
  }
}

test "the layout may gain columns at its end, but not lose or reorder any" {
  before = shared_column()
  expect carry_over(before, columns([:text(10), :text(20), :flag]), []).columns.size == 3
  expect carry_over(before, before.columns[..1], []) fails Refusal {
    message: "the layout's spare column 2 is no longer C1",
  }

  expect carry_over(before, before.columns.reversed(), []) fails Refusal {
    message: "the layout's spare column 1 is no longer C0",
  }
}
