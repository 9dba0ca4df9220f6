// A client's folder: which files it has, and how a run opens it, locks it, reads it and notices
// that it has changed.
import io
import ./column_map { ColumnMap }
import ./links
import ./map_file
import ./refusal { Refusal }

// A new client's folder has none of these. The map is looked for last, since another run may save a
// map and then an export during a dry run.
pub table ClientFile | file_name: Str {
  export             | "export.tsv"
  set_aside          | ".export.tsv.set-aside"
  map                | "map.json"
}

// The claims about saving go by that table, so a slip in it is caught here.
claim ClientFile.map.file_name == "map.json"
  and ClientFile.export.file_name == "export.tsv"
  and ClientFile.set_aside.file_name == ".export.tsv.set-aside"

// This is only for reading, which a dry run does without opening the folder. To save, use `locate`.
// The names have to be written out. With `file_name` in its place, a path would count as data, and
// a link that leaves the folder and comes back would be denied.
fn ClientFile.path_in(self, folder: Path) -> Path {
  match self {
    :export => "{folder}/export.tsv"
    :set_aside => "{folder}/.export.tsv.set-aside"
    :map => "{folder}/map.json"
  }
}

// A folder that a run holds open. What's saved through it lands in that folder, whatever its path
// has come to mean. The lock only keeps out other runs, so people may still change it.
pub data ClientFolder { path: Path, opened: io.Folder, lock: io.Lock }

// What has changed since the run looked, in words for whoever runs the command.
pub data Changed { message: Text }

pub data WriteFailed { cause: io.Error }

// Returns none if it can't be opened yet. `lock` then makes it, or says why.
pub fn open(path: Path) -> io.Folder? {
  io.Folder.open_to_edit(path) catch _ { return none }
}

// Two runs that planned from the same map could each publish a different position for a field.
// `at_start` is the folder that the run began with, if there was one.
pub fn lock(path: Path, take at_start: io.Folder?, is_new_client: Bool) -> ClientFolder {
  if is_new_client {
    // A run that made the folder may have been killed before its name was on the disk.
    (if at_start is none { io.make_folders(path) } else { io.sync_parent(path) }) catch cause {
      fail WriteFailed { cause }
    }
  }

  opened = at_start
    else (io.Folder.open_to_edit(path) catch io.Error { reason: :missing, .. } { fail no_map() })
  turn = opened.lock()
  ClientFolder { path, opened, lock: turn }
}

// Refuses a run whose export is the same file as one of its inputs, or as the map.
pub fn check_export_is_apart(folder: Path, inputs: [Path]) {
  for path in inputs + [ClientFile.map.path_in(folder)] {
    if io.is_same_file(path, ClientFile.export.path_in(folder)) {
      fail Refusal { message: "{path}: the export would replace it" }
    }
  }
}

// The map that a run starts from, and the bytes that it was read from. A new client has no bytes,
// and an empty map.
pub data Published { map: ColumnMap, source: List<u8>? }

// The run's last read was of that folder's map, and gave those bytes. If there are none, it found
// none of the client's files.
pub spec fn has_read(folder: Path, published_json: List<u8>?) -> Bool {
  if last io.read(path, _) returned source {
    path == ClientFile.map.path_in(folder) and published_json == source
  } else {
    published_json is none
      and io.read(ClientFile.map.path_in(folder), _) failed io.Error { reason: :missing, .. }
      and io.exists(ClientFile.export.path_in(folder)) returned false
      and io.exists(ClientFile.set_aside.path_in(folder)) returned false
  }
}

// `locked` is that same folder, unless this is a dry run. Starting afresh has to be asked for, or a
// mistyped folder would move all of a client's fields. An export shows that positions were
// published, so then it can't even be asked for.
pub fn load(folder: Path, locked: ClientFolder?, is_new_client: Bool) -> Published {
  (first_file, source) = match locked {
    some(client) => client.by_path(path => read_files(path))
    none => read_files(folder)
  }

  if source is some(bytes) {
    map = map_file.parse(bytes) catch e { fail Refusal { message: "map.json: {e.message}" } }
    return Published { map, source }
  }

  match first_file {
    some(:export) | some(:set_aside) => fail lost_map(folder)
    some(:map) => fail Refusal { message: "map.json is a link to a file that's missing" }
    none if is_new_client => Published { map: ColumnMap([]), source: none }
    none => fail no_map()
  }
}

// Returns the first of the client's files that's there, even as a broken link, and the map's bytes.
fn read_files(folder: Path) -> (ClientFile?, List<u8>?) {
  first_file = first_present(file => io.exists(file.path_in(folder)))
  path = ClientFile.map.path_in(folder)
  (first_file, some(io.read(path)) catch io.Error { reason: :missing, .. } { none })
}

fn first_present(exists: fn(ClientFile) -> Bool fails io.Error) -> ClientFile? {
  for file in ClientFile.all {
    if exists(file) { return file }
  }

  none
}

fn no_map() -> Refusal {
  Refusal { message: "there's no map.json in the folder. For a new client, add --new-client" }
}

fn lost_map(folder: Path) -> Refusal {
  // Nothing can have been set aside through a link that can't be followed.
  parent = some(links.follow(folder, ClientFile.export.file_name).parent_in(folder)) catch _ {
    none
  }

  export = if parent is some(beside) and io.exists(ClientFile.set_aside.path_in(beside)) {
    "a set-aside export, {ClientFile.set_aside.path_in(beside)},"
  } else {
    "an export.tsv"
  }

  Refusal {
    message: "the folder has {export} but no map.json. Put back the map that it was written with, "
      + "or its published fields could move",
  }
}

// Makes a call that has to go by the folder's path. Its answer, or its failure, only counts if that
// path still names this folder.
pub inline fn ClientFolder.by_path<T: Owned>(self, call: fn(Path) -> T fails io.Error) -> T {
  answer = call(@path) catch e {
    @check_is_in_place()
    fail e
  }

  @check_is_in_place()
  answer
}

fn ClientFolder.check_is_in_place(self) {
  if io.stat(@path) is some(named) and @opened.stat() is some(own) and named.is_same_file(own) {
    return
  }

  fail Changed { message: "{@path} is no longer the folder that the run began with" }
}

// Where one of the client's files is saved. If it's a link, that stays, and this is where it leads.
pub data Location { client: read ClientFolder, target: links.Target, subfolder: io.Folder? }

pub fn Location.parent(self) -> read io.Folder { @subfolder else @client.opened }
pub fn Location.exists(self) -> Bool { @parent().exists(@target.name) }

pub fn ClientFolder.locate(self, file: ClientFile) -> Location {
  target = @by_path(path => links.follow(path, file.file_name))
  if target.parent.is_empty() { return Location { client: self, target, subfolder: none } }

  // A folder that may be written but not listed can only be opened by its path.
  subfolder = @opened.subfolder(target.parent) catch io.Error { reason: :denied, .. } {
    @by_path(path => io.Folder.open_to_edit(target.parent_in(path)))
  }

  Location { client: self, target, subfolder }
}

// Fails unless the map is still at that location, with the bytes that the run read. If there was no
// map, the folder still has to be a new client's.
pub fn ClientFolder.check_is_unchanged(self, location: Location, published_json: List<u8>?) {
  claim if succeeds and published_json is some(expected) {
    last io.Folder.read(_, name, _) returned now
      and name == location.target.name
      and now == expected
  }

  claim if succeeds and published_json is none {
    io.Folder.exists(_, ClientFile.map.file_name) returned false
      and io.Folder.exists(_, ClientFile.export.file_name) returned false
      and io.Folder.exists(_, ClientFile.set_aside.file_name) returned false
  }

  map = @locate(:map)
  expected = published_json else {
    appeared = first_present(file => @opened.exists(file.file_name)) else return
    fail Changed { message: "{appeared.file_name} has appeared" }
  }

  now = map.parent().read(map.target.name) catch io.Error { reason: :missing, .. } {
    fail Changed { message: "map.json has gone since it was read" }
  }

  if now != expected or map.target != location.target {
    fail Changed { message: "map.json has changed since it was read" }
  }
}
