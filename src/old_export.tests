import ./samples { columns }

test "a new map reads the old export only if it has the same columns, and none allows less" {
  before = ColumnMap(columns([:text(10), :date]))
  expect reads_old_export(before, ColumnMap(columns([:text(each(10, 11)), each(:date, :text(10))])))
  expect not reads_old_export(before, ColumnMap(columns([
    each(:text(9), :number(10), :date),
    :date,
  ])))
  expect not reads_old_export(before, ColumnMap(columns([:text(10), each(:text(9), :flag)])))
  expect not reads_old_export(before, ColumnMap(columns([:text(10), :date, :flag])))
}
