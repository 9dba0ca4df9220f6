// Replaces a client's map and export, so that whenever a run stops, any export that's in the folder
// can be read with the map beside it.
import file_changes
import io
import system { OpenFile }
import ./client_folder { Changed, ClientFile, ClientFolder, Location, WriteFailed }
import ./column_map { ColumnMap }

const aside_name = ClientFile.set_aside.file_name

// Whether the old reader, given the `next` map, takes any export that was written with the
// published one. It refuses another header, and a value that the column can't hold.
pub fn reads_old_export(published: ColumnMap, next: ColumnMap) -> Bool {
  published.columns.size == next.columns.size
    and every at, column in published.columns { next.columns[at].shape.can_carry(column.shape) }
}

// Text that's to be saved under `name`, which is the location's own or else `aside_name`.
data NewFile { location: read Location, name: Str, text: Str }

// A new file that's on the disk under a temporary name. It's removed unless it's committed.
data Draft { file: read NewFile, pending: read file_changes.PendingFile }

fn Draft.commit(self) {
  claim if succeeds { file_changes.PendingFile.commit returned _ }

  @pending.commit()
}

// The run has found that location for the file.
spec fn is_location_of(file: ClientFile, folder: ClientFolder, location: Location) -> Bool {
  any ClientFolder.locate(within, sought) returned located {
    within.path == folder.path and sought == file and identical(located, location)
  }
}

// The two files can't be replaced in one step, so the order of these steps is what keeps them safe.
// `published_json` is the map that the run read, which may have changed during any wait since.
pub fn save(
  folder: ClientFolder,
  published_json: List<u8>?,
  map_json: Str,
  export_tsv: Str,
  keeps_old_export: Bool,
) {
  // Each file gets its own text, and no failure is swallowed.
  claim before write_draft(file, _) {
    (is_location_of(:map, folder, file.location)
        and file.name == file.location.target.name
        and file.text == map_json)
      or (is_location_of(:export, folder, file.location)
        and (file.name == file.location.target.name
          or (file.name == aside_name and recover returned true))
        and file.text == export_tsv)
  }

  claim if succeeds {
    (any Draft.commit(draft) returned _ { is_location_of(:map, folder, draft.file.location) })
      and any Draft.commit(draft) returned _ {
        is_location_of(:export, folder, draft.file.location)
      }
  }

  // Neither file is replaced unless the last look at the map found the one that the run read.
  claim before file_changes.PendingFile.commit(_) {
    last ClientFolder.check_is_unchanged(checked, _, expected) returned _
      and checked.path == folder.path
      and expected == published_json
  }

  // What was set aside comes back only with the new text in it, or if no file has been replaced.
  claim before put_back(_) {
    (any Draft.commit(draft) returned _ {
      draft.file.name == aside_name and draft.file.text == export_tsv
    }) or file_changes.PendingFile.commit never called
  }

  // If the new text was saved under the set-aside name, it's put back after that.
  claim if succeeds {
    after Draft.commit(draft) returned _ {
      draft.file.name == draft.file.location.target.name or put_back returned _
    }
  }

  claim if keeps_old_export { set_aside never called }
  claim never uses files except [
    files.read,
    ClientFolder.locate,
    write_draft,
    Draft.commit,
    recover,
    set_aside,
    put_back,
    discard,
  ]

  {
    // 1. Touch nothing if the folder has already changed.
    (map, export) = (folder.locate(:map), folder.locate(:export))
    folder.check_is_unchanged(map, published_json)

    // 2. If a stopped run left the export set aside, save over it there, to keep its permissions.
    is_aside = recover(export)
    export_name = if is_aside { aside_name } else { export.target.name }

    // 3. Put both files on the disk, so that one that can't be written changes nothing.
    new_map = NewFile { location: map, name: map.target.name, text: map_json }
    new_export = NewFile { location: export, name: export_name, text: export_tsv }
    write_drafts(new_export, new_map, (export_draft, map_draft) => {
      // 4. That took a while, so look again.
      folder.check_is_unchanged(map, published_json)

      // 5. Take an export that the new map can't read out of use.
      if not keeps_old_export { set_aside_or_stop(folder, export, map, published_json) }

      // 6. The map goes first, so that no export ever has a position that isn't on record.
      map_draft.commit()
      export_draft.commit()
    })

    // 7. Leave nothing set aside.
    if is_aside { put_back(export) } else { discard(export) }
  } catch io.Error(cause) {
    fail WriteFailed { cause }
  }
}

fn write_drafts(first: NewFile, second: NewFile, work: fn(Draft, Draft) fails io.Error | Changed) {
  write_draft(first, one => write_draft(second, other => work(one, other)))
}

// Puts the text on the disk, and hands its draft to `work`.
fn write_draft(file: NewFile, work: fn(Draft) fails io.Error | Changed) {
  claim before OpenFile.write_at(_, at, bytes) { at == 0 and bytes == file.text.bytes } except [
    work,
  ]
  claim if succeeds { OpenFile.write_at.calls.size == 1 } except [work]

  // A file that's new gets the default permissions, as from any save.
  options = file_changes.SaveOptions { mode: 0o666 }
  file_changes.with_uncommitted_file_in(file.location.parent(), file.name, options, pending => {
    {
      pending.file.write_at(0, file.text)
      pending.file.sync()
    } catch reason {
      fail file.location.parent().error(file.name, reason)
    }

    work(Draft { file, pending })
  })
}

// Setting the export aside waits for the disk too, so this looks at the map once more. If that has
// changed, the export comes back, unless another has taken its name since.
fn set_aside_or_stop(
  folder: ClientFolder,
  export: Location,
  map: Location,
  published_json: List<u8>?,
) {
  if not set_aside(export) { return }
  folder.check_is_unchanged(map, published_json) catch Changed(change) {
    if not export.exists() { put_back(export) }
    fail change
  }
}

// The export is renamed and not removed, so that if the run stops, the next one can save over it,
// which keeps its permissions. It stays in the same folder, since that may be what keeps the
// records private. Returns false if there's no export.
fn set_aside(export: Location) -> Bool {
  if not export.exists() { return false }
  export.parent().rename(export.target.name, aside_name)
  true
}

fn put_back(export: Location) { export.parent().rename(aside_name, export.target.name) }

fn discard(export: Location) {
  if export.parent().exists(aside_name) { export.parent().remove(aside_name) }
}

// Clears up after any runs that were stopped. Returns whether the export is still set aside.
fn recover(export: Location) -> Bool {
  if not export.parent().exists(aside_name) { return false }

  // A save only clears what an earlier one left for the same name, and here there are two names.
  _ = export.client.by_path(path => file_changes.remove_temps(export.target.parent_in(path)))

  // The last run may have been killed before its rename was on the disk.
  export.parent().sync()
  not export.exists()
}
