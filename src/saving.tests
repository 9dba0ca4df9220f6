import system { FakeDisk }
import ./command/machine { most_changes }
import ./samples { columns }

test "a new map reads the old export only if it has the same columns, and none allows less" {
  before = ColumnMap(columns([:text(10), :date]))
  expect reads_old_export(before, ColumnMap(columns([:text(each(10, 11)), each(:date, :text(10))])))
  expect not reads_old_export(before, ColumnMap(columns([
    each(:text(9), :number(10), :date),
    :date,
  ])))
  expect not reads_old_export(before, ColumnMap(columns([:text(10), each(:text(9), :flag)])))
  expect not reads_old_export(before, ColumnMap(columns([:text(10), :date, :flag])))
}

test "a power cut or a disk error never leaves the export ahead of its map"
    with Fs, Disk, FileInfo, FileControl = FakeDisk.new() {
  opened = io.Folder.open_or_create("out")
  lock = opened.lock()
  folder = ClientFolder { path: "out", opened, lock }
  save(folder, none, "old map", "old export", true)
  (change, count_before) = (each(0..=most_changes), Disk.changes_tried)
  if each(true, false) { Disk.power_loss_after = change } else { Fs.failing_changes = [change] }
  is_saved = {
    save(folder, copy "old map".bytes, "new map", "new export", true)
    true
  } catch _ {
    false
  }

  expect Disk.changes_tried - count_before <= most_changes
  Disk.restart(each(0..10))

  found = "{io.read_text("out/map.json")}, {io.read_text("out/export.tsv")}"
  expect found is "old map, old export" | "new map, old export" | "new map, new export"
  if is_saved { expect found == "new map, new export" }
}
