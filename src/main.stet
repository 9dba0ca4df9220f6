// spare-columns LAYOUT FIELDS RECORDS FOLDER
//
// Plans a client's column map, writes the export, has the old reader read both back, and only then
// saves them in the client's folder.
import cli
import io
import system
import ./client_folder { Changed, WriteFailed }
import ./column_map { ColumnMap }
import ./fields { Field, FieldsFile }
import ./history
import ./layout { Layout }
import ./map_file
import ./planner
import ./read_back { Mismatch }
import ./records { Records }
import ./refusal { Refusal }
import ./renaming
import ./report
import ./saving { save }
import ./writer

// Writes a client's map.json and export.tsv, sharing spare columns between fields that never meet.
data Options {
  layout_file: cli.File,  // the vendor's kinds, statuses and spare columns, as JSON
  fields_file: cli.File,  // the client's custom fields, most important first, as JSON
  records_file: cli.File,  // the records, as CSV
  folder: cli.File,  // the client's folder, whose map.json is what has been published
  new_client: Bool,  // allow the folder to have no map and no export yet
  split: Bool,  // allow a field to be in different columns on different kinds and statuses
  dry_run: Bool,  // plan and check, but write nothing
  effort: planner.Effort = planner.default_effort,  // search up to N steps for each field
}

Options is cli.Cli {
  layout_file as "LAYOUT", fields_file as "FIELDS", records_file as "RECORDS", folder as "FOLDER"
}

const exit_left_out: u8 = 1
const exit_refused: u8 = 2
const exit_failed: u8 = 3

// The only files that are saved are a map and an export that the old reader has read back.
claim before save(_, _, map_json, export_tsv, _) {
  read_back.verify(map_json, export_tsv, _, _) returned _
}

// The map that's saved keeps every position in the one that was in that folder, and every name but
// those that the fields file changes. It starts afresh only if the folder had neither a map nor an
// export, even one that's set aside.
claim before save(folder, published_json, map_json, _, _) {
  client_folder.has_read(folder.path, published_json)
    and last planner.plan returned plan
    and map_file.is_file_of(map_json, plan.map)
    and last fields.parse returned file
    and if published_json is some(source) {
      any published: ColumnMap, renamed: ColumnMap {
        map_file.is_file_of(source, published)
          and renaming.is_renamed(published, file.renames, renamed)
          and history.is_kept(renamed, plan.map)
      }
    }
}

claim never uses files except [
  files.read,
  io.make_folders,
  io.sync_parent,
  io.Folder.open_to_edit,
  io.Folder.lock,
  save,
]

// The layout and the fields are what was parsed from their files.
spec fn was_read(options: Options, vendor: Layout, wanted: [Field]) -> Bool {
  last Layout.parse(layout_json) returned parsed_layout
    and identical(parsed_layout, vendor)
    and io.read(options.layout_file.path(), _) returned layout_json
    and last fields.parse(fields_json, given) returned parsed_fields
    and identical(given, vendor)
    and identical(parsed_fields.fields, wanted)
    and io.read(options.fields_file.path(), _) returned fields_json
}

fn run(options: Options) -> u8 {
  claim if options.dry_run { save never called }
  claim before client_folder.load(_, _, is_new_client) {
    is_new_client == options.new_client and (options.dry_run or io.Folder.lock returned _)
  }

  claim before save(folder, _, _, _, _) { folder.path == options.folder.path() }
  claim before planner.plan(_, _, _, effort, may_split) {
    effort == options.effort and may_split == options.split
  }

  // The plan and the check are of the files that the command line names.
  claim before planner.plan(_, columns, wanted, _, _) {
    last Layout.parse returned vendor
      and columns == vendor.columns
      and was_read(options, vendor, wanted)
  }

  // The plan starts from the map as that same fields file renames it.
  claim before planner.plan(start, _, wanted, _, _) {
    last fields.parse returned file
      and last renaming.apply(_, given, renames) returned renamed
      and identical(given, wanted)
      and identical(renames, file.renames)
      and identical(renamed, start)
  }

  claim before read_back.verify(_, _, source, _) {
    was_read(options, source.vendor, source.wanted) and any io.read_text(path, _) returned text {
      path == options.records_file.path() and text == source.text
    }
  }

  // The check lets off only the fields that the plan left out.
  claim before read_back.verify(_, _, _, left_out) {
    last planner.plan returned plan and every name in left_out {
      any misfit in plan.misfits { misfit.field.name == name }
    }
  }

  // A run succeeds only if its files and its report were written, and 0 means that every field fit.
  claim if succeeds {
    (options.dry_run or save returned _) and io.write_stdout returned _
  }

  claim if succeeds {
    any planner.plan(_, _, _, _, _) returned plan {
      result == if plan.misfits.is_empty() { 0 } else { 1 }
    }
  }

  // This comes first, since the folder's name may change hands while the inputs are being read.
  folder = options.folder.path()
  at_start = if options.dry_run { none } else { client_folder.open(folder) }
  vendor = parse_file(options.layout_file, source => Layout.parse(source))
  FieldsFile { fields: wanted, renames } =
    parse_file(options.fields_file, source => fields.parse(source, vendor))
  text = io.read_text(options.records_file.path())
  source = Records { text, vendor, wanted }

  inputs = [options.layout_file, options.fields_file, options.records_file]
  client_folder.check_export_is_apart(folder, inputs.map(input => input.path()))

  // A dry run publishes nothing, so it needs no lock.
  locked = if options.dry_run {
    none
  } else {
    some(client_folder.lock(folder, at_start, options.new_client))
  }

  published = client_folder.load(folder, locked, options.new_client)
  renamed = renaming.apply(published.map, wanted, renames)
  plan = planner.plan(renamed, vendor.columns, wanted, options.effort, options.split) catch e {
    fail Refusal { message: "a published field can't keep its position: {e.message}" }
  }

  map_json = map_file.encode(plan.map)
  export_tsv = writer.write(plan.map, source) catch e { fail about(options.records_file, e) }
  left_out = plan.left_out()
  read_back.verify(map_json, export_tsv, source, left_out)
  if locked is some(client) {
    keeps_old_export = saving.reads_old_export(published.map, plan.map)
    save(client, published.source, map_json, export_tsv, keeps_old_export)
  }

  placed = "{wanted.size - left_out.size} of {wanted.size.with_noun("field", "fields")}"
  outcome = if options.dry_run { "Nothing was written" } else { "Wrote map.json and export.tsv" }
  summary = "Placed {placed}, and the old reader read every value back. {outcome}.\n"
  description = report.describe(plan, published.map, options.dry_run, options.split)
  io.write_stdout("{description}\n{summary}") catch cause { fail WriteFailed { cause } }

  if left_out.is_empty() { 0 } else { exit_left_out }
}

fn parse_file<T: Owned>(file: cli.File, parse: fn([u8]) -> T fails Refusal) -> T {
  source = io.read(file.path())
  parse(source) catch e { fail about(file, e) }
}

fn about(file: cli.File, problem: Refusal) -> Refusal {
  Refusal { message: "{file}: {problem.message}" }
}

fn report_error(exit_code: u8, message: Str) -> u8 {
  io.report(exit_code, "spare-columns: {system.unquoted_line(message)}")
}

fn main() -> u8 {
  claim before run(options) {
    last cli.read<Options> returned given and identical(given, options)
  }

  claim run called or cli.read<Options> failed

  // The codes are spelled out as README.md gives them, so that a slip in a constant is caught too.
  claim every run(_) returned code { result == code }
  claim if run failed { result == 2 or result == 3 }
  claim if read_back.verify failed Mismatch(_)
      or save failed
      or io.write_stdout failed
      or run failed Changed(_) {
    result == 3
  }

  claim if result == 2 { save never called }

  options = cli.read<Options>("spare-columns") catch e { return cli.report(e) }
  run(options) catch e {
    match e {
      Refusal(problem) => report_error(exit_refused, problem.message)
      io.Error(cause) => report_error(exit_refused, "{cause.unquoted()}")
      WriteFailed(failure) => report_error(exit_failed, "{failure.cause.unquoted()}")
      Changed(change) => report_error(exit_failed, "nothing was written, since {change.message}")
      Mismatch(mismatch) => report_error(
        exit_failed,
        "nothing was written, since the old reader disagrees: {mismatch.message}",
      )
    }
  }
}
