import ./samples { columns, field }
import ./shapes { Shape }

// The report for `wanted`, once `earlier` has been published.
fn report_of(shapes: [Shape], wanted: [Field], earlier: [Field] = []) -> Text {
  published = planner.plan(ColumnMap([]), columns(shapes), earlier).map
  describe(planner.plan(published, columns(shapes), wanted), published, is_dry_run: false)
}

test "each column lists its fields, and marks those that are new or removed" {
  (po, gone, queue) = (field("po", "order"), field("gone", "quote"), field("queue", "ticket"))
  expect report_of([:text(10), :flag], [po, queue], [po, gone])
    == "C0 text(10): po, gone (removed), queue (new)\nC1 flag: unused\n"
}

// The report for `wanted`, once po has been published in C0 for orders and in C1 for tickets.
fn report_after_split(wanted: [Field]) -> Text {
  spare = columns([:text(10), :text(10)])
  entries = [Entry(field("po", "order/paid order"), 0), Entry(field("po", "ticket"), 1)]
  published = ColumnMap.of(spare, entries)
  describe(planner.plan(published, spare, wanted), published, is_dry_run: false)
}

test "a split field shows its pairs in each column, or why it has none there" {
  expect report_after_split([field("po", "order order/paid ticket")])
    == "C0 text(10): po [order/open, order/paid]\nC1 text(10): po [ticket/open]\n"
  expect report_after_split([field("po", "ticket")])
    == "C0 text(10): po (reserved)\nC1 text(10): po [ticket/open]\n"
  expect report_after_split([]) == "C0 text(10): po (removed)\nC1 text(10): po (removed)\n"
}

test "a split field is in another's way only on its pairs in that column" {
  expect report_after_split([field("po", "order ticket"), field("memo", "order ticket")])
    .ends_with("  C0: meets po on order/open\n  C1: meets po on ticket/open\n")
}

test "a field that's too wide is told how wide it could be" {
  expect report_of([:text(8), :number(9), :date], [field("cost", "order", :number(12))])
    .ends_with("""
      Left out: cost, number(12)
        No spare column can carry it. The widest that takes its type is C1, number(9).

      """)

  expect report_of([:date], [field("po", "order")]).ends_with("None takes its type.\n")
}

test "a field is told what it meets in each column, and where" {
  (po, gone) = (field("po", "order/open order/paid"), field("gone", "order/open ticket"))
  memo = field("memo", "order/paid ticket")
  expect report_of([:text(10), :text(10), :flag], [po, memo], [po, gone]).ends_with("""
    Left out: memo, text(10)
      Published fields, which can't move, are in every column that can carry it.
      C0: meets po on order/paid
      C1: older maps have gone there on ticket/open

    """)
}

test "a name can't add a line or control the terminal" {
  expect report_of([:text(10)], [field("a\n\u{1b}", "order")])
    == "C0 text(10): a\u{fffd}\u{fffd} (new)\n"
}

test "a crowded record names just the fields that compete for the same columns" {
  wanted = [field("po", "order ticket"), field("rush", "order", :flag), field("memo", "order")]
  expect report_of([:text(10), :flag], wanted).ends_with("""
    Left out: memo, text(10)
      On order/open records, 2 fields compete for 1 column (C0): this one and po.
      C0: meets po on order/open

    """)
}

test "fields that are tangled across several kinds of record are named" {
  wanted = [field("a", "order quote"), field("b", "quote ticket"), field("c", "ticket order")]
  expect report_of([:text(10), :text(10)], wanted).ends_with("""
    Left out: c, text(10)
      No arrangement has room for it as well as a, b.
      C0: meets a on order/open
      C1: meets b on ticket/open

    """)
}

test "a field that isn't split is told of pairs that later splits took, too" {
  shapes: List<Shape> = [:text(10), :text(10)]
  earlier: List<Field> = [field("po", "a b"), field("queue", "a c")]
  published = planner.plan(ColumnMap([]), columns(shapes), earlier).map
  wanted = earlier + [field("memo", "a b"), field("owner", "b c")]
  made = planner.plan(published, columns(shapes), wanted, may_split: true)
  expect describe(made, published, is_dry_run: false, may_split: true).ends_with("""
      C1: meets queue on a/open; meets owner on b/open
      Not split: no column is free on a/open, b/open.

    """)
}
