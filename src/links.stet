// Finds the file that a name in the client's folder stands for.
import file_details
import io
import system

// A file below a folder, with no link on the way. `parent` is empty if it's directly in the folder.
pub data Target { parent: Text, name: Text }

pub fn Target.parent_in(self, folder: Path) -> Path { folder.inside(@parent) else folder }

// Returns the file that `name` leads to, even if it's missing. That's `name` itself unless it's a
// link.
//
// A link may spell its way in any manner, even by leaving the folder and coming back. Only
// resolve_link follows them all, and only from an absolute path does it give one that can be
// compared with the folder's. Both are opt-outs, so just the answer's text is used.
pub fn follow(folder: Path, name: Str) -> Target {
  path: Path = "{folder}/{name}"
  if file_details.metadata(path, follow: false)?.kind != :link {
    return Target { parent: "", name }
  }

  link = system.any_path("{io.real_path(folder)}/{name}")
  target = file_details.resolve_link(link) catch e { fail io.error(path, e.reason) }

  // No file can be read through such a link, though the next line would drop its slash.
  if target.encoded().ends_with("/") { fail io.error(path, :not_folder) }
  below = folder.relative_path_of(target.encoded()) catch _ { fail io.error(path, :denied) }
  if below.is_empty() { fail io.error(folder, :is_folder) }
  match below.cut_last('/') {
    (parent, some(last)) => Target { parent, name: last }
    (only, none) => Target { parent: "", name: only }
  }
}
