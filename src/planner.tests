import ./samples { columns, field }
import ./shapes { Shape }

fn first_plan(shapes: [Shape], wanted: [Field]) -> Plan {
  plan(ColumnMap([]), columns(shapes), wanted)
}

fn Plan.positions(self) -> List<Size> { @map.entries.map(entry => entry.column) }
fn Plan.reasons(self) -> List<Reason> { @misfits.map(misfit => misfit.reason) }

test "fields share a column if their kinds or their statuses differ" {
  wanted = [field("a", "order/open"), field("b", "order/paid"), field("c", "ticket/open")]
  expect first_plan([:text(10), :text(10)], wanted).positions() == [0, 0, 0]
}

test "a field takes a column of its own type, or else the narrowest" {
  wanted = [field("a", "order", :date), field("b", "order", :date), field("c", "order", :date)]
  expect first_plan([:text(80), :text(10), :date], wanted).positions() == [2, 1, 0]
}

test "a field that no column can carry is left out, and later ones are still placed" {
  made = first_plan([:text(10), :number(20)], [field("a", "order", :text(11)), field("b", "order")])
  expect made.reasons() == [:no_column] and made.positions() == [0]
}

test "a published field isn't moved, even for an earlier field that would then fit" {
  shapes: List<Shape> = [:text(10)]
  before = first_plan(shapes, [field("due", "order", :date)]).map
  after =
    plan(before, columns(shapes + [:date]), [field("po", "order"), field("due", "order", :date)])
  expect after.map.entries == before.entries and after.reasons() == [:held]
}

test "a removed field's column is reused only for records that it never applied to" {
  before = first_plan([:text(10)], [field("gone", "order")]).map
  after = plan(before, before.columns, [field("a", "order"), field("b", "ticket")])
  expect after.misfits == [Misfit { field: field("a", "order"), reason: :held }]
  expect after.map.entries[1..] == [Entry(field("b", "ticket"), 0)]
}

test "a published field is split before a new one is placed, though its entry comes after" {
  before = first_plan([:text(10)], [field("po", "order"), field("queue", "ticket")]).map
  wanted = [
    field("memo", "quote"),
    field("topic", "ticket"),
    field("po", "order ticket"),
    field("queue", "ticket"),
  ]

  after = plan(before, columns([:text(10), :text(10)]), wanted, may_split: true)
  expect after.map.entries
    == before.entries + [Entry(wanted[0], 0), Entry(field("po", "ticket"), 1)]
  expect after.misfits == [Misfit { field: wanted[1], reason: :held }]
}

// a meets b, which meets c, which meets d. Taking the first free column puts a with d.
fn chain() -> List<Field> {
  [field("a", "p"), field("d", "r"), field("b", "p q"), field("c", "q r")]
}

test "fields that aren't published yet are moved to make room" {
  made = first_plan([:text(10), :text(10)], chain())
  [a, d, b, c] = made.positions() else panic("all four fit")
  expect a == c and d == b and a != b
}

test "three fields that meet in pairs need three columns, though no record has more than two" {
  wanted = [field("a", "p q"), field("bystander", "s"), field("b", "q r"), field("c", "r p")]
  expect first_plan([:text(10), :text(10)], wanted).misfits
    == [Misfit { field: wanted[3], reason: :tangled(["a", "b"]) }]
}

test "a search that runs out of steps doesn't say that the field can't fit" {
  wanted = [field("a", "p q"), field("b", "q r"), field("c", "r p")]
  expect plan(ColumnMap([]), columns([:text(10), :text(10)]), wanted, 1).reasons() == [:undecided]
}

test "one field too many on a record is explained by counting, with no search" {
  wanted = List.filled_by(41, at => field("f{at}", "order"))
  spare = columns(List.filled_by(40, at => Shape.text(10 + at)))
  [:crowded(shortage)] = plan(ColumnMap([]), spare, wanted, 1).reasons() else panic("it's crowded")
  expect shortage.others.size == 40 and shortage.columns.size == 40
}
