// Takes a client's old export out of use without losing its permissions. It's renamed and not
// removed, so that if the run stops, the next one can save over it, which keeps them.
import file_changes
import file_details
import io
import ./links

pub fn aside_path(parent: Path) -> Path { "{parent}/.export.tsv.set-aside" }

// If export.tsv is a link, that stays, and `file` is where it leads. `aside` is in the same folder
// as `file`, since that folder may be what keeps the records private.
pub data Place { parent: Path, file: Path, aside: Path }

pub fn set_aside(folder: Path) {
  if io.stat("{folder}/export.tsv") is none { return }
  place = locate(folder)
  io.rename(place.file, place.aside)
}

pub fn put_back(folder: Path) {
  place = locate(folder)
  io.rename(place.aside, place.file)
}

pub fn discard(folder: Path) {
  if find_aside(folder) is some(place) { io.remove(place.aside) }
}

// Clears up after any runs that were stopped. If the export is still set aside, returns where.
pub fn recover(folder: Path) -> Path? {
  place = try find_aside(folder)

  // The last run may have been killed before its rename was on the disk.
  io.sync_parent(place.aside)

  // A save only clears what an earlier one left for the same name, and here there are two names.
  _ = file_changes.remove_temps(place.parent)
  if not io.exists(place.file) { return place.aside }
  io.remove(place.aside)
  none
}

pub fn find_aside(folder: Path) -> Place? {
  // Nothing can have been set aside through a link that `locate` may not follow.
  place = locate(folder) catch io.Error { reason: :denied, .. } { return none }
  if io.exists(place.aside) { place } else { none }
}

fn locate(folder: Path) -> Place {
  name = links.follow(folder, "export.tsv")
  parent = folder.inside(parent_of(name)) else folder
  Place {
    parent,
    file: file_details.resolve_inside(folder, name, :keep_link),
    aside: aside_path(parent),
  }
}

// It's empty for a name that's directly in the folder.
fn parent_of(name: Str) -> Str {
  if name.cut_last('/') is (parent, some(_)) { parent } else { "" }
}
