import ./samples { columns, field }
import ./shapes { Shape }

fn first_plan(shapes: [Shape], wanted: [Field]) -> Plan {
  plan(ColumnMap([]), columns(shapes), wanted)
}

fn Plan.positions(self) -> List<Size> { @map.placements.map(placement => placement.column) }
fn Plan.reasons(self) -> List<Reason> { @misfits.map(misfit => misfit.reason) }

test "fields share a column if their kinds or their statuses differ" {
  wanted = [field("a", "order/open"), field("b", "order/paid"), field("c", "ticket/open")]
  expect first_plan([:text(10), :text(10)], wanted).positions() == [0, 0, 0]
}

test "a field takes a column of its own type, or else the narrowest" {
  wanted = [field("a", "order", :date), field("b", "order", :date), field("c", "order", :date)]
  expect first_plan([:text(80), :text(10), :date], wanted).positions() == [2, 1, 0]
}

test "a field that no column can carry is left out, and later ones are still placed" {
  made = first_plan([:text(10), :number(20)], [field("a", "order", :text(11)), field("b", "order")])
  expect made.reasons() == [:no_column] and made.positions() == [0]
}

test "a published field isn't moved, even for an earlier field that would then fit" {
  shapes: List<Shape> = [:text(10)]
  before = first_plan(shapes, [field("due", "order", :date)]).map
  after =
    plan(before, columns(shapes + [:date]), [field("po", "order"), field("due", "order", :date)])
  expect after.map.placements == before.placements and after.reasons() == [:held]
}

test "a removed field's column is reused only for records that it never applied to" {
  before = first_plan([:text(10)], [field("gone", "order")]).map
  after = plan(before, before.columns, [field("a", "order"), field("b", "ticket")])
  expect after.misfits == [Misfit { field: field("a", "order"), reason: :held }]
  expect after.map.find("b")?.column == 0
}
