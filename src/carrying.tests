import ./samples { columns, field, pairs_in }

// po has C0 for invoices and orders, and queue has it for tickets. C1 is wider, and unused.
fn shared_column() -> ColumnMap {
  var map = ColumnMap(columns([:text(10), :text(20)]))
  map.place(Entry(field("po", "invoice order"), 0))
  map.place(Entry(field("queue", "ticket"), 0))
  map
}

// Returns the entries of a map that has the same columns.
fn carried(published: ColumnMap, wanted: [Field], may_split: Bool = false) -> List<Entry> {
  carry_over(published, published.columns, wanted, may_split).entries
}

test "the order of the fields doesn't move them" {
  expect carried(shared_column(), [field("queue", "ticket"), field("po", "invoice order")])
    == shared_column().entries
}

test "a field takes its new definition, and keeps holding what it gave up" {
  po = field("po", "invoice quote", :number(8))
  expect carried(shared_column(), [po]) == [
    Entry { field: po, column: 0, held: pairs_in("invoice order quote") },
    Entry { field: field("queue", ""), column: 0, held: pairs_in("ticket") },
  ]
}

test "a removed field that comes back gets its old column" {
  without = carry_over(shared_column(), shared_column().columns, [])
  expect carried(without, [field("queue", "ticket")])[1..] == [Entry(field("queue", "ticket"), 0)]
}

test "a field isn't moved when it outgrows its column, though another is free" {
  expect carried(shared_column(), [field("po", "invoice order", :text(11))]) fails Refusal {
    message: "field po is text(11), which doesn't fit its column C0, text(10)",
  }
}

test "a field can't grow into what another has, or once had" {
  po = field("po", each("invoice order", "invoice"))
  expect carried(shared_column(), [po, field("queue", "ticket order")]) fails Refusal {
    message: "fields po and queue are both in column C0, and would meet on order/open",
  }
}

// po has C1 for invoices and then C0 for orders. queue has C0 for tickets.
fn split_po() -> ColumnMap {
  ColumnMap.of(columns([:text(10), :text(20), :text(20)]), [
    Entry(field("po", "invoice"), 1),
    Entry(field("po", "order"), 0),
    Entry(field("queue", "ticket"), 0),
  ]) catch e {
    panic("{e.message}")
  }
}

test "a split field stays split, and reserves each place that it gives up" {
  expect carried(split_po(), [field("po", "order invoice"), field("queue", "ticket")])
    == split_po().entries

  left = each("order", "")
  expect carried(split_po(), if left == "" { [] } else { [field("po", left)] })[..2]
    == [Entry(field("po", ""), 1).holding("invoice"), Entry(field("po", left), 0).holding("order")]
}

fn Entry.holding(self, pairs: Str) -> Entry { Entry { ..self, held: pairs_in(pairs) } }

test "on a new pair, a split field takes the first of its columns in the layout that's free" {
  expect carried(split_po(), [field("po", "invoice order quote ticket")])[..2]
    == [Entry(field("po", "invoice ticket"), 1), Entry(field("po", "order quote"), 0)]
}

test "of two fields that want a new pair in one column, the earlier in the file gets it" {
  (po, queue) = (field("po", "invoice order quote"), field("queue", "ticket quote"))
  expect carried(split_po(), [queue, po])[0] == Entry(field("po", "invoice quote"), 1)
  expect carried(split_po(), [po, queue]) fails Refusal {
    message: "field queue: none of its columns is free on quote/open, and it takes --split to give "
      + "it another",
  }
}

test "without --split, a conflict in any column is named ahead of a split field's need for one" {
  var published = split_po()
  published.place(Entry(field("memo", "note"), 0))

  // Neither of po's columns can carry this, and it's first in the file.
  po = field("po", "quote", :text(21))
  expect carried(published, [po]) fails Refusal {
    message: "field po: none of its columns is free on quote/open, and it takes --split to give "
      + "it another",
  }

  expect carried(published, [po, field("queue", "ticket", :text(11))]) fails Refusal {
    message: "field queue is text(11), which doesn't fit its column C0, text(10)",
  }

  expect carried(published, [po, field("memo", "note ticket")]) fails Refusal {
    message: "fields queue and memo are both in column C0, and would meet on ticket/open",
  }
}

test "a split field has to fit just the columns that it uses" {
  expect carried(split_po(), [field("po", "invoice quote", :text(15))])[..2] == [
    Entry(field("po", "invoice quote", :text(15)), 1),
    Entry(field("po", "", :text(15)), 0).holding("order"),
  ]

  expect carried(split_po(), [field("po", "invoice order", :text(15))]) fails Refusal {
    message: "field po is text(15), which doesn't fit its column C0, text(10)",
  }
}

test "splitting doesn't move a field out of a column that it has outgrown" {
  expect carried(
    shared_column(),
    [field("po", "invoice ticket", :text(11))],
    may_split: true,
  ) fails Refusal { message: "field po is text(11), which doesn't fit its column C0, text(10)" }

  // Here it no longer uses that column.
  po = field("po", "quote", :text(11))
  expect carried(shared_column(), [po], may_split: true)[2] == Entry(po, 1)
  expect carried(shared_column(), [po]) fails Refusal {
    message: "field po is text(11), which doesn't fit its column C0, text(10)",
  }
}

test "a published field that has a pair with no free column is refused, even if it may split" {
  expect carried(
    shared_column(),
    [field("po", "quote ticket", :text(21))],
    may_split: true,
  ) fails Refusal { message: "field po: no column is free on quote/open, ticket/open" }
}

test "the layout may gain columns at its end, but not lose or reorder any" {
  before = shared_column()
  expect carry_over(before, columns([:text(10), :text(20), :flag]), []).columns.size == 3
  expect carry_over(before, before.columns[..1], []) fails Refusal {
    message: "the layout's spare column 2 is no longer C1",
  }

  expect carry_over(before, before.columns.reversed(), []) fails Refusal {
    message: "the layout's spare column 1 is no longer C0",
  }
}
