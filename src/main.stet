// spare-columns LAYOUT FIELDS RECORDS FOLDER
//
// Plans a client's column map, writes the export, has the old reader read both back, and only then
// saves them in the client's folder.
import cli
import file_changes
import io
import system
import ./column_map { ColumnMap }
import ./fields { Field, FieldsFile }
import ./layout { Layout }
import ./map_file
import ./old_export
import ./planner
import ./published
import ./read_back { Mismatch }
import ./records { Records }
import ./refusal { Refusal }
import ./renaming
import ./report
import ./writer

// Writes a client's map.json and export.tsv, sharing spare columns between fields that never meet.
data Options {
  layout_file: cli.File,  // the vendor's kinds, statuses and spare columns, as JSON
  fields_file: cli.File,  // the client's custom fields, most important first, as JSON
  records_file: cli.File,  // the records, as CSV
  folder: cli.File,  // the client's folder, whose map.json is what has been published
  new_client: Bool,  // allow the folder to have no map and no export yet
  split: Bool,  // allow a field to be in different columns on different kinds and statuses
  dry_run: Bool,  // plan and check, but write nothing
  effort: planner.Effort = planner.default_effort,  // search up to N steps for each field
}

Options is cli.Cli {
  layout_file as "LAYOUT", fields_file as "FIELDS", records_file as "RECORDS", folder as "FOLDER"
}

const exit_left_out: u8 = 1
const exit_refused: u8 = 2
const exit_failed: u8 = 3

data WriteFailed { cause: io.Error }

// The only files that are saved are a map and an export that the old reader has read back.
claim before save(_, map_json, contents, _) {
  read_back.verify(map_json, contents, _, _) returned _
}

// The map that's saved keeps every position in the one that was in that folder, and every name but
// those that the fields file changes. It starts afresh only if the folder had neither a map nor an
// export, even one that's set aside.
claim before save(folder, map_json, _, _) {
  last planner.plan returned plan
    and map_file.is_file_of(map_json, plan.map)
    and last fields.parse returned file
    and if last io.read(path, _) returned found {
      path == map_path(folder) and any was: ColumnMap, renamed: ColumnMap {
        map_file.is_file_of(found, was)
          and renaming.is_renamed(was, file.renames, renamed)
          and published.is_kept(renamed, plan.map)
      }
    } else {
      io.read(map_path(folder), _) failed io.Error { reason: :missing, .. }
        and io.exists(export_path(folder)) returned false
        and io.exists(old_export.aside_path(folder)) returned false
    }
}

claim never uses files except [files.read, io.make_folders, io.lock, save]

// The layout and the fields are what was parsed from their files.
spec fn was_read(options: Options, vendor: Layout, wanted: [Field]) -> Bool {
  last Layout.parse(layout_json) returned parsed_layout
    and identical(parsed_layout, vendor)
    and io.read(options.layout_file.path(), _) returned layout_json
    and last fields.parse(fields_json, given) returned parsed_fields
    and identical(given, vendor)
    and identical(parsed_fields.fields, wanted)
    and io.read(options.fields_file.path(), _) returned fields_json
}

fn run(options: Options) -> u8 {
  claim if options.dry_run { save never called }
  claim before load_published(_, is_new_client) {
    is_new_client == options.new_client and (options.dry_run or io.lock returned _)
  }

  claim before save(folder, _, _, _) { folder == options.folder.path() }
  claim before planner.plan(_, _, _, effort, may_split) {
    effort == options.effort and may_split == options.split
  }

  // The plan and the check are of the files that the command line names.
  claim before planner.plan(_, columns, wanted, _, _) {
    last Layout.parse returned vendor
      and columns == vendor.columns
      and was_read(options, vendor, wanted)
  }

  // The plan starts from the map as that same fields file renames it.
  claim before planner.plan(start, _, wanted, _, _) {
    last fields.parse returned file
      and last renaming.apply(_, given, renames) returned renamed
      and identical(given, wanted)
      and identical(renames, file.renames)
      and identical(renamed, start)
  }

  claim before read_back.verify(_, _, source, _) {
    was_read(options, source.vendor, source.wanted) and any io.read_text(path, _) returned text {
      path == options.records_file.path() and text == source.text
    }
  }

  // The check lets off only the fields that the plan left out.
  claim before read_back.verify(_, _, _, left_out) {
    last planner.plan returned plan and every name in left_out {
      any misfit in plan.misfits { misfit.field.name == name }
    }
  }

  // A run succeeds only if its files and its report were written, and 0 means that every field fit.
  claim if succeeds {
    (options.dry_run or save returned _) and io.write_stdout returned _
  }

  claim if succeeds {
    any planner.plan(_, _, _, _, _) returned plan {
      result == if plan.misfits.is_empty() { 0 } else { 1 }
    }
  }

  vendor = parse_file(options.layout_file, source => Layout.parse(source))
  FieldsFile { fields: wanted, renames } =
    parse_file(options.fields_file, source => fields.parse(source, vendor))
  text = io.read_text(options.records_file.path())
  source = Records { text, vendor, wanted }

  folder = options.folder.path()
  for input in [options.layout_file, options.fields_file, options.records_file] {
    check_is_not_export(input.path(), folder)
  }

  check_is_not_export(map_path(folder), folder)
  _lock = lock_folder(options)
  previous = load_published(folder, options.new_client)
  renamed = renaming.apply(previous, wanted, renames)
  plan = planner.plan(renamed, vendor.columns, wanted, options.effort, options.split) catch e {
    fail Refusal { message: "a published field can't keep its position: {e.message}" }
  }

  map_json = map_file.encode(plan.map)
  contents = writer.write(plan.map, source) catch e { fail about(options.records_file, e) }
  left_out = plan.left_out()
  read_back.verify(map_json, contents, source, left_out)
  if not options.dry_run {
    save(folder, map_json, contents, published.reads_old_export(previous, plan.map))
  }

  placed = "{wanted.size - left_out.size} of {wanted.size.with_noun("field", "fields")}"
  outcome = if options.dry_run { "Nothing was written" } else { "Wrote map.json and export.tsv" }
  summary = "Placed {placed}, and the old reader read every value back. {outcome}.\n"
  description = report.describe(plan, previous, options.dry_run, options.split)
  io.write_stdout("{description}\n{summary}") catch cause { fail WriteFailed { cause } }

  if left_out.is_empty() { 0 } else { exit_left_out }
}

fn parse_file<T: Owned>(file: cli.File, parse: fn([u8]) -> T fails Refusal) -> T {
  source = io.read(file.path())
  parse(source) catch e { fail about(file, e) }
}

fn about(file: cli.File, problem: Refusal) -> Refusal {
  Refusal { message: "{file}: {problem.message}" }
}

fn map_path(folder: Path) -> Path { "{folder}/map.json" }
fn export_path(folder: Path) -> Path { "{folder}/export.tsv" }

fn check_is_not_export(path: Path, folder: Path) {
  if io.is_same_file(path, export_path(folder)) {
    fail Refusal { message: "{path}: the export would replace it" }
  }
}

// Two runs that planned from the same map could each publish a different position for a field. A
// dry run publishes nothing, so it needs no lock.
fn lock_folder(options: Options) -> io.Lock? {
  if options.dry_run { return none }
  folder = options.folder.path()
  if options.new_client {
    io.make_folders(folder) catch cause { fail WriteFailed { cause } }
  }

  io.lock("{folder}/") catch io.Error { reason: :missing, .. } { fail no_map() }
}

// Starting afresh has to be asked for, or a mistyped folder would move all of a client's fields. An
// export shows that positions were published, so then it can't even be asked for.
fn load_published(folder: Path, is_new_client: Bool) -> ColumnMap {
  // These come first, since another run may save a map and then an export during a dry run.
  has_export = io.exists(export_path(folder)) or io.exists(old_export.aside_path(folder))
  has_map_or_link = io.exists(map_path(folder))
  source = io.read(map_path(folder)) catch io.Error { reason: :missing, .. } {
    if has_export { fail lost_map(folder) }
    if has_map_or_link {
      fail Refusal { message: "map.json is a link to a file that's missing" }
    }

    if is_new_client { return ColumnMap([]) }
    fail no_map()
  }

  map_file.parse(source) catch e { fail Refusal { message: "map.json: {e.message}" } }
}

fn no_map() -> Refusal {
  Refusal { message: "there's no map.json in the folder. For a new client, add --new-client" }
}

fn lost_map(folder: Path) -> Refusal {
  export = match old_export.find_aside(folder) {
    some(place) => "a set-aside export, {place.aside},"
    none => "an export.tsv"
  }

  Refusal {
    message: "the folder has {export} but no map.json. Put back the map that it was written with, "
      + "or its published fields could move",
  }
}

// The two files can't be replaced in one step. The map goes first, so that no export ever has a
// position that isn't on record, and an old export that it can't read is set aside before that. All
// of this waits until both new files are on the disk, so that one that can't be written changes
// nothing.
fn save(folder: Path, map_json: Str, contents: Str, keeps_old_export: Bool) {
  // Each file gets its own text, and no failure is swallowed.
  claim before save_after(path, text, _) {
    (path == map_path(folder) and text == map_json)
      or (path == export_path(folder) and text == contents)
      or (last old_export.recover returned some(aside) and path == aside and text == contents)
  }

  claim if succeeds {
    save_after(map_path(folder), _, _) returned _
      and (save_after(export_path(folder), _, _) returned _
        or old_export.put_back(folder) returned _)
  }

  // What was set aside comes back only with the new text in it.
  claim before old_export.put_back(_) {
    last old_export.recover(folder) returned some(aside)
      and save_after(aside, contents, _) returned _
  }

  claim if keeps_old_export { old_export.set_aside never called }
  claim never uses files except [
    files.read,
    save_after,
    old_export.recover,
    old_export.set_aside,
    old_export.put_back,
    old_export.discard,
  ]

  {
    if old_export.recover(folder) is some(aside) {
      save_after(aside, contents, () => save_after(map_path(folder), map_json, () => {}))
      old_export.put_back(folder)
    } else {
      save_after(export_path(folder), contents, () => {
        save_after(map_path(folder), map_json, () => if not keeps_old_export {
          old_export.set_aside(folder)
        })
      })

      old_export.discard(folder)
    }
  } catch cause {
    fail WriteFailed { cause }
  }
}

// Puts the text on the disk, calls `first`, and only then replaces the file.
fn save_after(path: Path, text: Str, first: fn() fails io.Error) {
  claim before file_changes.Writer.add(_, bytes) { bytes == text.bytes } except [first]
  claim if succeeds { file_changes.Writer.add.calls.size == 1 } except [first]

  file_changes.save_by_writer(path, (edit new_file) => {
    new_file.add(text)
    new_file.sync()
    first()
  })
}

fn report_error(exit_code: u8, message: Str) -> u8 {
  io.report(exit_code, "spare-columns: {system.unquoted_line(message)}")
}

fn main() -> u8 {
  claim before run(options) {
    last cli.read<Options> returned given and identical(given, options)
  }

  claim run called or cli.read<Options> failed

  // The codes are spelled out as README.md gives them, so that a slip in a constant is caught too.
  claim every run(_) returned code { result == code }
  claim if run failed { result == 2 or result == 3 }
  claim if read_back.verify failed Mismatch(_) or save failed or io.write_stdout failed {
    result == 3
  }

  claim if result == 2 { save never called }

  options = cli.read<Options>("spare-columns") catch e { return cli.report(e) }
  run(options) catch e {
    match e {
      Refusal(problem) => report_error(exit_refused, problem.message)
      io.Error(cause) => report_error(exit_refused, "{cause.unquoted()}")
      WriteFailed(failure) => report_error(exit_failed, "{failure.cause.unquoted()}")
      Mismatch(mismatch) => report_error(
        exit_failed,
        "nothing was written, since the old reader disagrees: {mismatch.message}",
      )
    }
  }
}
