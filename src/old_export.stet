// Takes a client's old export out of use without losing its permissions. It's renamed and not
// removed, so that if the run stops, the next one can save over it, which keeps them. It stays in
// the same folder, since that may be what keeps the records private.
import file_changes
import ./client_folder { ClientFile, Location }
import ./column_map { ColumnMap }

pub const aside_name = ClientFile.set_aside.file_name

// Returns false if there's no export to set aside.
pub fn set_aside(export: Location) -> Bool {
  if not export.exists() { return false }
  export.parent().rename(export.target.name, aside_name)
  true
}

pub fn put_back(export: Location) { export.parent().rename(aside_name, export.target.name) }

pub fn discard(export: Location) {
  if export.parent().exists(aside_name) { export.parent().remove(aside_name) }
}

// Clears up after any runs that were stopped. Returns whether the export is still set aside.
pub fn recover(export: Location) -> Bool {
  if not export.parent().exists(aside_name) { return false }

  // A save only clears what an earlier one left for the same name, and here there are two names.
  _ = export.client.by_path(path => file_changes.remove_temps(export.target.parent_in(path)))

  // The last run may have been killed before its rename was on the disk.
  export.parent().sync()
  not export.exists()
}

// Whether the old reader, given the `next` map, takes any export that was written with the
// published one. It refuses another header, and a value that the column can't hold.
pub fn reads_old_export(published: ColumnMap, next: ColumnMap) -> Bool {
  published.columns.size == next.columns.size
    and every at, column in published.columns { next.columns[at].shape.can_carry(column.shape) }
}
