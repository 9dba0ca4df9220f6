// Looks at and arranges the simulated machine's files, modes and links.
import file_details
import io
import system
import server/scenarios { main_host }

// Runs `work` on the tool's machine, where no mode stands in its way.
pub fn as_root<T: Owned>(work: fn() -> T fails io.Error) -> T {
  ignored_modes = main_host().edit_disk(disk => replace(edit disk.ignores_modes, true))
  outcome = main_host().run_function(() => work())
  main_host().edit_disk(disk => { disk.ignores_modes = ignored_modes })
  outcome
}

pub fn set_mode(path: Path, mode: Int) {
  as_root(() => {
    file_details.chmod(path, mode)
    io.sync(path)
  })
}

pub fn export_mode() -> Int? {
  main_host().run_function(() => file_details.metadata("out/export.tsv", true)?.mode)
}

// A run makes no more changes to the disk than this, even after one that was killed. So a fault
// after each number up to it meets every step of saving. stopped_runs.tests checks that.
pub const most_changes = 22

// How many writes, syncs, renames and other changes the machine has been asked for so far.
pub fn change_count() -> Int { main_host().edit_disk(disk => disk.changes_tried) }

// Every file on the machine, with what's in it.
pub fn all_files() -> Map<Text, List<u8>> { main_host().edit_disk(disk => copy disk.files) }

pub data Item { name: Text, mode: Int, is_link: Bool, has_records: Bool }

// Everything in the client's folder, at any depth.
pub fn survey() -> List<Item> {
  folder: Path = "out"
  as_root(() => io.walk(folder, _ => true).map(entry => {
    path = folder.inside(entry.name) else panic("a listed name is valid")
    details = file_details.metadata(path, false) else panic("it was just listed")
    Item {
      name: entry.name,
      mode: details.mode,
      is_link: details.kind is :link,
      has_records: details.kind is :file and io.read(path).contains("named\t"),
    }
  }))
}

pub type Mode = Int where 0 <= it <= 0o777

// Where the export is kept. Only the owner can look in out/safe.
pub table Home  | file: Path            | prefix: Str {
  in_place      | "out/export.tsv"      | ""
  behind_link   | "out/linked.tsv"      | ""
  in_own_folder | "out/safe/export.tsv" | "safe/"
  by_detour     | "out/safe/export.tsv" | "safe/"
}

pub fn move_export(home: Home, mode: Mode) {
  // Only root can replace a file that its owner may not write.
  main_host().edit_disk(disk => { disk.ignores_modes = (mode & 0o200) == 0 })
  set_mode("out/export.tsv", mode)
  if home is :in_place { return }
  main_host().run_function(() => {
    file_details.make_folder("out/safe", 0o700)
    io.rename("out/export.tsv", home.file)
    file_details.make_symlink(
      match home {
        :behind_link => "linked.tsv"
        :by_detour => system.any_path("{io.real_path("out")}/safe/../safe/export.tsv")
        else => "safe/export.tsv"
      },
      "out/export.tsv",
    )

    io.sync("out")
  })
}
