// A client's folder, which a run holds open. What's saved through it lands in that folder, whatever
// its path has come to mean. The lock only keeps out other runs, so people may still change it.
import io
import ./links
import ./old_export

pub data ClientFolder { path: Path, opened: io.Folder, lock: io.Lock }

// What has changed since the run looked, in words for whoever runs the command.
pub data Changed { message: Text }

// Makes a call that has to go by the folder's path. Its answer, or its failure, only counts if that
// path still names this folder.
pub inline fn ClientFolder.by_path<T: Owned>(self, call: fn(Path) -> T fails io.Error) -> T {
  answer = call(@path) catch e {
    @check_is_in_place()
    fail e
  }

  @check_is_in_place()
  answer
}

fn ClientFolder.check_is_in_place(self) {
  if io.stat(@path) is some(named) and @opened.stat() is some(held) and named.is_same_file(held) {
    return
  }

  fail Changed { message: "{@path} is no longer the folder that the run began with" }
}

// Where one of the client's files is saved. If it's a link, that stays, and this is where it leads.
pub data Place { client: read ClientFolder, target: links.Target, subfolder: io.Folder? }

pub fn Place.parent(self) -> read io.Folder { @subfolder else @client.opened }
pub fn Place.exists(self) -> Bool { @parent().exists(@target.name) }

pub fn ClientFolder.locate(self, name: Str) -> Place {
  target = @by_path(path => links.follow(path, name))
  if target.parent.is_empty() { return Place { client: self, target, subfolder: none } }

  // A folder that may be written but not listed can only be opened by its path.
  subfolder = @opened.subfolder(target.parent) catch io.Error { reason: :denied, .. } {
    @by_path(path => io.Folder.open_to_edit(target.parent_in(path)))
  }

  Place { client: self, target, subfolder }
}

// Fails unless map.json is still the file at `place`, with the bytes that the run read. If there
// was no map, the folder still has to be a new client's.
pub fn ClientFolder.check_is_unchanged(self, place: Place, published_json: List<u8>?) {
  claim if succeeds and published_json is some(expected) {
    last io.Folder.read(_, name, _) returned now and name == place.target.name and now == expected
  }

  claim if succeeds and published_json is none {
    io.Folder.exists(_, "map.json") returned false
      and io.Folder.exists(_, "export.tsv") returned false
      and io.Folder.exists(_, old_export.aside_name) returned false
  }

  map = @locate("map.json")
  expected = published_json else {
    for name in ["export.tsv", old_export.aside_name, "map.json"] {
      if @opened.exists(name) { fail Changed { message: "{name} has appeared" } }
    }

    return
  }

  now = map.parent().read(map.target.name) catch io.Error { reason: :missing, .. } {
    fail Changed { message: "map.json has gone since it was read" }
  }

  if now != expected or map.target != place.target {
    fail Changed { message: "map.json has changed since it was read" }
  }
}
