// Takes a client's old export out of use without losing its permissions. It's renamed and not
// removed, so that if the run stops, the next one can save over it, which keeps them.
import file_changes
import file_details
import io
import system

const aside_name = ".export.tsv.set-aside"

// If export.tsv is a link, that stays, and `file` is where it leads. `aside` is in the same folder
// as `file`, since that folder may be what keeps the records private.
data Place { parent: Path, file: Path, aside: Path }

pub fn set_aside(folder: Path) {
  if io.stat("{folder}/export.tsv") is none { return }
  place = locate(folder)
  io.rename(place.file, place.aside)
}

pub fn put_back(folder: Path) {
  place = locate(folder)
  io.rename(place.aside, place.file)
}

pub fn discard(folder: Path) {
  if find_aside(folder) is some(place) { io.remove(place.aside) }
}

// Clears up after any runs that were stopped. If the export is still set aside, returns where.
pub fn recover(folder: Path, is_new_client: Bool) -> Path? {
  place = try find_aside(folder)

  // The last run may have been killed before its rename was on the disk.
  io.sync_parent(place.aside)

  // A save only clears what an earlier one left for the same name, and here there are two names.
  _ = file_changes.remove_temps(place.parent)
  if not is_new_client and not io.exists(place.file) { return place.aside }
  io.remove(place.aside)
  none
}

fn find_aside(folder: Path) -> Place? {
  // Nothing can have been set aside through a link that `locate` may not follow.
  place = locate(folder) catch io.Error { reason: :denied, .. } { return none }
  if io.exists(place.aside) { place } else { none }
}

fn locate(folder: Path) -> Place {
  name = export_name(folder)
  parent = folder.inside(parent_of(name)) else folder
  Place {
    parent,
    file: file_details.resolve_inside(folder, name, :keep_link),
    aside: "{parent}/{aside_name}",
  }
}

// Returns the name below the folder that export.tsv leads to, even if that file is missing. An
// absolute link may spell the folder in any way, and only resolve_link gives its real path. That's
// an opt-out, so just its text is used, and the files are still named from the folder.
fn export_name(folder: Path) -> Text {
  export: Path = "{folder}/export.tsv"
  if file_details.metadata(export, follow: false)?.kind != :link { return "export.tsv" }
  target = file_details.resolve_link(export)
  if not target.encoded().starts_with("/") { return follow(folder, "export.tsv") }
  folder.relative_path_of(target.encoded()) catch _ { fail io.error(export, :denied) }
}

// Does the same for `name`, by way of relative links.
fn follow(folder: Path, name: Str) -> Text {
  file_details.resolve_inside_text(folder, name, :follow) catch io.Error { reason: :missing, .. } {
    link = file_details.resolve_inside(folder, name, :keep_link)
    target = system.decode_file_name(file_details.link_target(link))
    follow(folder, "./{parent_of(name)}/{target}")
  }
}

// It's empty for a name that's directly in the folder.
fn parent_of(name: Str) -> Str {
  if name.cut_last('/') is (parent, some(_)) { parent } else { "" }
}
