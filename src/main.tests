// These tests run the real main, and the real Go reader, on a simulated machine.
import file_details
import sim
import system { FakeDisk }
import server/scenarios {
  CommandResult, check_concurrent, main_host, read_file, run_command, start_command, write_file,
}
import ./command/clients {
  LayoutChange, client_files, expect_placed, expect_refused, first_export, lost_map_of_aside,
  paid_on, po, publish_first, published_text, queue, read_by_client, second_release, text_field,
  vendor_json, write_client,
}
import ./command/machine {
  Home, Mode, all_files, as_root, export_mode, move_export, set_mode, survey,
}
import ./command/random_clients { ModelField, write_release }
import ./old_reader { OldReader, Reader }

pub fn with_tool(scene: fn()) {
  scenarios.run(
    main,
    autostart: false,
    files: [
      ("layout", vendor_json),
      ("fields", "[{po}, {queue}]"),
      ("records", "id,kind,status,po,queue\n1,order,open,A7,\n2,ticket,open,,\n"),
      ("fields2", "[{paid_on}, {po}]"),
      ("records2", "id,kind,status,po,paid_on\n3,order,paid,B8,2027-01-09\n"),
    ],
    scene,
  )
}

test "a second run with the same input writes the same files" with scenarios {
  with_tool(() => {
    publish_first()
    map_json = read_file("out/map.json")
    expect read_file("out/export.tsv") == first_export
    expect run_command("layout fields records out").stdout.starts_with("T1 text(10): po, queue\n")
    expect read_file("out/map.json") == map_json and read_file("out/export.tsv") == first_export
  })
}

test "a field that won't fit is explained, and the rest is exported" with scenarios {
  with_tool(() => {
    publish_first()

    // --new-client doesn't discard a map that's there.
    ran = run_command("layout fields2 records2 out" + each("", " --new-client"))
    expect ran.exit_code == 1 and ran.stdout.contains("T1: meets po on order/paid\n")
    expect ran.stdout.contains("Placed 1 of 2 fields")
    expect read_file("out/export.tsv") == "id\tkind\tstatus\tT1\n3\torder\tpaid\tB8\n"
  })
}

test "a removed field's place stays reserved from run to run, until it returns" with scenarios {
  with_tool(() => {
    publish_first()
    first_map = read_file("out/map.json")
    write_file("fields3", "[{queue}, {paid_on}]")
    write_file("records3", "id,kind,status,queue,paid_on\n3,order,paid,,2027-01-09\n")

    // The second of these runs knows of po only as a field that was removed.
    for _ in 0..2 {
      ran = run_command("layout fields3 records3 out")
      expect ran.exit_code == 1 and ran.stdout.contains("older maps have po there on order/paid\n")
      expect read_file("out/export.tsv") == "id\tkind\tstatus\tT1\n3\torder\tpaid\t\\N\n"
    }

    expect run_command("layout fields records out").exit_code == 0
    expect read_file("out/map.json") == first_map
  })
}

test "a dry run writes nothing" with scenarios {
  with_tool(() => {
    ran = run_command("layout fields records out --new-client --dry-run")
    expect ran.exit_code == 0 and ran.stdout.ends_with("Nothing was written.\n")
    expect read_file("out/map.json") is none and read_file("out/export.tsv") is none
  })
}

test "a folder with no map needs --new-client" with scenarios {
  with_tool(
    () => expect_refused(
      "layout fields records out" + each("", " --dry-run"),
      "there's no map.json in the folder. For a new client, add --new-client",
    )
  )
}

test "a folder that has lost its map isn't taken for a new client's" with scenarios {
  with_tool(() => {
    publish_first()
    scenarios.remove_file("out/map.json")

    // Placed afresh, paid_on would take the column that po was published in.
    expect_refused(
      "layout fields2 records2 out" + each("", " --new-client") + each("", " --dry-run"),
      "the folder has an export.tsv but no map.json. Put back the map that it was written with, "
        + "or its published fields could move",
    )
  })
}

test "a folder whose export is set aside isn't taken for a new client's" with scenarios {
  with_tool(() => {
    // Placed afresh, these two would change columns.
    wanted = [text_field("po_number", 10, ["invoice"]), text_field("approver", 10, ["invoice"])]
    rows = "po_number,approver\n1,invoice,open,PO-7,Ada\n2,order,open,,\n"
    last_export = "id\tkind\tstatus\tT1\tT2\n1\tinvoice\topen\tAda\tPO-7\n"
    write_client([10, 20], wanted, rows)
    write_file("out/.export.tsv.set-aside", last_export)
    expect_refused(
      "layout fields records out" + each(" --new-client", "") + each("", " --dry-run"),
      lost_map_of_aside(".export.tsv.set-aside"),
    )

    expect read_file("out/.export.tsv.set-aside") == last_export
    applies = `{"invoice": ["open", "paid"]}`
    write_client([10, 20], wanted, rows, [
      published_text("approver", 10, "T1", applies),
      published_text("po_number", 10, "T2", applies),
    ])

    expect_placed(
      "T1 text(10): approver\nT2 text(20): po_number",
      "2 of 2 fields",
      options: "--new-client",
    )

    expect survey().map(item => item.name) == ["export.tsv", "map.json"]
  })
}

test "a link to a map that's missing isn't taken for a new client's folder" with scenarios {
  with_tool(() => {
    main_host().run_function(() => {
      io.make_folders("out")
      file_details.make_symlink("gone.json", "out/map.json")
    })

    expect_refused(
      "layout fields records out --new-client",
      "map.json is a link to a file that's missing",
    )
  })
}

test "a change that would move a published field is refused" with scenarios {
  with_tool(() => {
    publish_first()
    write_file("fields", "[{po}, {queue.replace(`["ticket"]`, `["ticket", "order"]`)}]")
    expect_refused(
      "layout fields records out",
      "a published field can't keep its position: fields po and queue are both in column T1, "
        + "and would meet on order/open, order/paid",
    )
  })
}

test "a field that its column can no longer carry is placed afresh under a new name"
    with scenarios {
  with_tool(() => {
    publish_first()
    write_file(
      "layout",
      vendor_json.replace(`10}`, `1}, {"name": "T2", "type": "text", "width": 10}`),
    )
    write_file("fields", "[{po.replace(`"po"`, `"po2"`)}]")
    write_file("records", "id,kind,status,po2\n1,order,open,A7\n")

    // The second of these runs loads the map that the first saved.
    for _ in 0..2 {
      ran = run_command("layout fields records out")
      expect ran.stderr == "" and ran.exit_code == 0
      expect ran.stdout.starts_with("T1 text(1): po (removed), queue (removed)\n")
      expect read_file("out/export.tsv") == "id\tkind\tstatus\tT1\tT2\n1\torder\topen\t\\N\tA7\n"
    }

    // They can't come back as they were.
    write_file("fields", "[{po}]")
    expect_refused(
      "layout fields records out",
      "a published field can't keep its position: field po is text(10), which doesn't fit its "
        + "column T1, text(1)",
    )
  })
}

test "bad input is refused, and names its file" with scenarios {
  with_tool(() => {
    publish_first()
    expect_refused("layout fields gone out", "gone: no such file or folder")
    expect_refused(
      "layout fields records2 out",
      "records2: the column paid_on isn't one of the fields",
    )
    expect_refused(
      "layout fields out/export.tsv out",
      "out/export.tsv: the export would replace it",
    )
    write_file("fields", "[{po}, {po}]")
    expect_refused("layout fields records out", "fields: field po: that name is already taken")
  })
}

test "the export doesn't replace the map or the fields file" with scenarios {
  with_tool(() => {
    publish_first()
    if each(true, false) {
      write_file("out/export.tsv", "[{po}, {queue}]")
      expect_refused(
        "layout out/export.tsv records out",
        "out/export.tsv: the export would replace it",
      )
    } else {
      scenarios.remove_file("out/export.tsv")
      main_host().run_function(() => file_details.make_symlink("map.json", "out/export.tsv"))
      expect_refused("layout fields records out", "out/map.json: the export would replace it")
    }
  })
}

const every_file: List<Text> = ["layout", "fields", "records", "map.json", "export.tsv"]

test "if any two of a run's files are one, it's refused, and none of them changes" with scenarios {
  (link, target) = (each(every_file), each(every_file))
  if link == target { return }
  is_new_client = each(true, false)
  with_tool(() => {
    if not is_new_client { publish_first() }
    main_host().run_function(() => {
      io.make_folders("out")
      for name in every_file[..3] { io.rename("./{name}", "out/{name}") }

      // If only the link's name has a file, that's the one that both names get.
      if io.exists("out/{link}") and not io.exists("out/{target}") {
        io.rename("out/{link}", "out/{target}")
      }

      io.remove("out/{link}")
      file_details.make_symlink_below(io.Folder.open_to_edit("out"), link, target)
    })

    before = every_file.map(name => read_file("out/{name}"))
    expect run_command("out/layout out/fields out/records out --new-client").exit_code == 2
    expect every_file.map(name => read_file("out/{name}")) == before
  })
}

test "a bad value refuses the run, even if its field was left out" with scenarios {
  with_tool(() => {
    publish_first()
    write_file("records2", "id,kind,status,po,paid_on\n3,order,paid,B8,soon\n")
    expect_refused(
      "layout fields2 records2 out",
      `records2: line 2: paid_on is date, so it can't be "soon"`,
    )
  })
}

test "a damaged map isn't taken for a missing one" with scenarios {
  with_tool(() => {
    publish_first()
    write_file("out/map.json", "")
    ran = run_command("layout fields records out --new-client")
    expect ran.exit_code == 2 and ran.stderr.starts_with("spare-columns: map.json: ")
    expect read_file("out/map.json") == ""
  })
}

table Run | arguments: Str {
  first   | "layout fields records out --new-client"
  second  | "layout fields2 records2 out --new-client"
  dry_run | "layout fields2 records2 out --new-client --dry-run"
}

test "two runs at once act as if one ran after the other" with scenarios {
  (one, other) = (each(Run.all), each(Run.all))
  with_tool(() => check_concurrent(one.arguments, other.arguments))
}

// What someone does during a run on the folder `current`. That's out, or a link to it, and beta is
// another client's.
table Meddling   | message: Str {
  relink         | "current is no longer the folder that the run began with"
  replace_folder | "current is no longer the folder that the run began with"
  move_folder    | "current is no longer the folder that the run began with"
  put_back_map   | "map.json has changed since it was read"
  edit_map       | "map.json has changed since it was read"
  remove_map     | "map.json has gone since it was read"
}

// Publishes two clients whose maps are identical, and keeps a backup that's a different map.
fn publish_two_clients(meddling: Meddling) {
  publish_first()
  expect run_command("layout fields records beta --new-client").exit_code == 0
  write_file(
    "backup",
    (read_file("out/map.json") else panic("it was written")).replace("po", "ref"),
  )
  as_root(() => if meddling is :relink {
    file_details.make_symlink("out", "current")
  } else {
    io.rename("out", "current")
  })
}

fn meddle(meddling: Meddling) {
  as_root(() => match meddling {
    :relink => {
      io.remove("current")
      file_details.make_symlink("beta", "current")
    }
    :replace_folder => {
      io.rename("current", "out")
      io.rename("beta", "current")
    }
    :move_folder => io.rename("current", "out")
    :put_back_map => io.rename("backup", "current/map.json")
    :remove_map => io.remove("current/map.json")
    :edit_map => io.open_to_write("current/map.json").add("\n")
  })
}

// Makes a change at the run's first step after reading its export back, and expects the run to stop
// and write nothing. `prepare` returns the command line.
fn expect_stopped(prepare: fn() -> Text, change: concurrent fn(), message: Str) {
  var step = 0, is_found = false
  while not is_found {
    step += 1
    with_tool(() => {
      (command, checks) = (prepare(), OldReader.open.calls.size)
      (ran, changed) = sim.pause_at_file_operation(
        step,
        1m,
        () => run_command(command),
        _ => {
          if OldReader.open.calls.size == checks { return none }
          change()
          some(all_files())
        },
      )

      files = (changed else panic("the run never read its export back")) else return
      expect ran == stopped_by(message) and all_files() == files
      is_found = true
    })
  }
}

fn stopped_by(message: Str) -> CommandResult {
  CommandResult { exit_code: 3, stderr: "spare-columns: nothing was written, since {message}\n" }
}

test "if the folder or its map changes during a run, the run says so and writes nothing"
    with scenarios {
  meddling = each(Meddling.all)
  expect_stopped(() => begin(:published, meddling), () => meddle(meddling), meddling.message)
}

type Beginning = published | set_aside | behind_links | new_client

// Leaves the folder `current` as the run finds it, and returns the run's command line.
fn begin(beginning: Beginning, meddling: Meddling) -> Text {
  publish_two_clients(meddling)
  as_root(() => match beginning {
    :published => {}
    :set_aside => io.rename("current/export.tsv", "current/.export.tsv.set-aside")
    :behind_links => {
      io.make_folders("current/safe")
      for name in ["map.json", "export.tsv"] {
        io.rename("current/{name}", "current/safe/{name}")
        file_details.make_symlink_below(io.Folder.open_to_edit("current"), name, "safe/{name}")
      }
    }
    :new_client => for name in ["map.json", "export.tsv"] { io.remove("current/{name}") }
  })

  second_release(:added_column).replace(" out", " current --new-client")
}

data Ending { exit_code: Int, stderr: Text, files: Map<Text, List<u8>> }

// Plays a scene on a machine of its own. `play` is given the run's command line.
fn ending_of(beginning: Beginning, meddling: Meddling, play: fn(Str) -> CommandResult) -> Ending {
  var ending: Ending? = none
  with_tool(() => {
    ran = play(begin(beginning, meddling))
    ending = Ending { exit_code: ran.exit_code, stderr: ran.stderr, files: all_files() }
  })

  ending else panic("the scene was played")
}

// A change that the run meets as it starts, or one that comes once it's saving, has to end as if it
// came before the run or after it. Any in between has to stop the run.
test "at whichever step the folder or its map changes, no map is lost and no records stray"
    with scenarios {
  set_time_limit(120s)
  (beginning, meddling) = (each(Beginning.all), each(Meddling.all))
  if beginning is :new_client and meddling is :edit_map | :remove_map { return }
  message = if beginning is :new_client {
    meddling.message.replace("changed since it was read", "appeared")
  } else {
    meddling.message
  }

  before = ending_of(beginning, meddling, command => {
    meddle(meddling)
    run_command(command)
  })

  stopped = ending_of(beginning, meddling, _ => {
    meddle(meddling)
    stopped_by(message)
  })

  after = ending_of(beginning, meddling, command => {
    ran = run_command(command)
    meddle(meddling)
    ran
  })

  var endings = List<Ending>(), is_over = false
  while not is_over {
    ending = ending_of(beginning, meddling, command => {
      (ran, meddled) = sim.pause_at_file_operation(
        endings.size + 1,
        1m,
        () => run_command(command),
        _ => meddle(meddling),
      )
      is_over = meddled is none
      if is_over { meddle(meddling) }
      ran
    })

    endings.push(ending)
  }

  // The run holds its folder from its first step, but a map counts only once it has been read.
  is_of_map = meddling is :put_back_map | :edit_map | :remove_map
  first = endings.find(stopped) else panic("the run never stopped")
  last = endings.find_last_where(ending => ending == stopped) else panic("it stopped once")
  expect endings[..first].all(ending => ending == before) and (is_of_map or first == 1)
  expect endings[first..=last].all(ending => ending == stopped)

  // README.md gives this moment, from the run's last look at the map to replacing it.
  unnoticed = if is_of_map { 6 } else { 0 }
  expect endings[last + 1 + unnoticed..].all(ending => ending == after)
}

test "an export that appears during a new client's run is left alone" with scenarios {
  name = each("export.tsv", ".export.tsv.set-aside")
  expect_stopped(
    () => "layout fields records out --new-client",
    () => write_file("out/{name}", "sent"),
    "{name} has appeared",
  )
}

test "nothing is written if the old reader can't read it" with scenarios {
  with_tool(() => {
    OldReader.next.answer_next(none)
    expect run_command("layout fields records out --new-client") == CommandResult {
      exit_code: 3,
      stderr: "spare-columns: nothing was written, since the old reader disagrees: "
        + "record 1 is missing\n",
    }

    expect read_file("out/map.json") is none and read_file("out/export.tsv") is none
  })
}

test "a power cut or a disk error never leaves the export ahead of its map"
    with Fs, Disk, FileInfo, FileControl = FakeDisk.new() {
  opened = io.Folder.open_or_create("out")
  lock = opened.lock()
  folder = ClientFolder { path: "out", opened, lock }
  save(folder, none, "old map", "old export", true)
  change = each(0..16)
  if each(true, false) { Disk.power_loss_after = change } else { Fs.failing_changes = [change] }
  is_saved = {
    save(folder, copy "old map".bytes, "new map", "new export", true)
    true
  } catch _ {
    false
  }

  Disk.restart(each(0..10))

  found = "{io.read_text("out/map.json")}, {io.read_text("out/export.tsv")}"
  expect found is "old map, old export" | "new map, old export" | "new map, new export"
  if is_saved { expect found == "new map, new export" }
}

test "whatever stops a run, the old reader reads what's left, and a rerun mends it" with scenarios {
  change = each(LayoutChange.all)
  with_tool(() => {
    publish_first()
    (first_map, command) = (read_file("out/map.json"), second_release(change))
    ran = simulate(() => run_command(command))

    has_new_map = read_file("out/map.json") != first_map
    match read_by_client() {
      some("1 po=A7 2 queue=") => expect change.keeps_export or not has_new_map
      some("3 po=B") => expect has_new_map
      some(other) => panic("the client read {other}")
      none => expect not change.keeps_export
    }

    if ran.exit_code == 0 { expect read_by_client() == "3 po=B" }
    expect run_command(command).exit_code == 0 and read_by_client() == "3 po=B"
  })
}

test "a disk with no room for the export leaves both files as they were" with scenarios {
  with_tool(() => {
    publish_first()
    (before, command) = (client_files(), second_release(each(LayoutChange.all)))
    write_file("records", "id,kind,status,po,queue\n" + "3,order,paid,B,\n".repeat(2000))
    main_host().edit_disk(disk => { disk.free_bytes = 10_000 })
    expect run_command(command).exit_code == 3 and client_files() == before
  })
}

test "an export that's replaced keeps its permissions, and a link to it still works"
    with scenarios {
  with_tool(() => {
    publish_first()
    main_host().run_function(() => {
      io.rename("out/export.tsv", "out/private.tsv")
      file_details.chmod("out/private.tsv", 0o600)
      file_details.make_symlink("private.tsv", "out/export.tsv")
    })

    expect run_command(second_release(each(LayoutChange.all))).exit_code == 0
    main_host().run_function(() => {
      expect file_details.link_target("out/export.tsv") == "private.tsv".bytes
      expect io.read_text("out/export.tsv").contains("\n3\torder\tpaid\tB")
      expect file_details.metadata("out/private.tsv", true) is some(details)
        and (details.mode & 0o777) == 0o600
    })
  })
}

test "a private export is still private after a run that's killed and run again" with scenarios {
  with_tool(() => {
    publish_first()
    set_mode("out/export.tsv", 0o600)
    command = second_release(:added_column)
    _ = simulate(only: [:crash], () => run_command(command))
    expect run_command(command).exit_code == 0 and export_mode() == 0o600
  })
}

type Fault = kill | power_cut | disk_error

// A run that's stopped after this many changes to the disk. A whole one makes fewer than 30.
type Changes = Int where 0 <= it <= 30
data Stop { fault: Fault, after: Changes, adds_column: Bool, seed: u8 }

fn run_until(stop: Stop) -> CommandResult {
  main_host().edit_disk(disk => match stop.fault {
    :kill => disk.snapshot_at = stop.after
    :power_cut => disk.power_loss_after = stop.after
    :disk_error => disk.failing_changes = [stop.after]
  })

  ran = run_command("layout fields records out")
  main_host().edit_disk(disk => {
    match stop.fault {
      :kill => disk = disk.at_snapshot()
      :power_cut => disk.restart(stop.seed)
      :disk_error => {}
    }

    (disk.snapshot_at, disk.power_loss_after, disk.failing_changes) = (-1, -1, [])
  })

  ran
}

fn expect_stops_change_nothing(home: Home, mode: Mode, stops: [Stop]) {
  var columns: List<Text> = ["T0"]
  wanted = [ModelField { name: "po", kinds: ["a"], statuses: ["open"] }]
  write_release(columns, wanted)
  expect run_command("layout fields records out --new-client").exit_code == 0
  (default_mode, reading) = (export_mode(), read_by_client())
  move_export(home, mode)
  before = survey()

  for stop in stops {
    if stop.adds_column { columns.push("T{columns.size}") }
    write_release(columns, wanted)
    ran = run_until(stop)

    // An error in setting a new file's mode doesn't stop a run. std warns, and leaves that file to
    // its owner alone, who puts it right here.
    if stop.fault is :disk_error and ran.exit_code == 0 {
      expect export_mode() == mode or export_mode() == (mode & 0o700)
      set_mode(home.file, mode)
      set_mode("out/map.json", default_mode else panic("there was an export"))
    }

    if read_by_client(home.file) is some(left) { expect left == reading and export_mode() == mode }

    // After a power cut, an unfinished file may not have been given all of its mode yet.
    for item in survey() {
      if item.has_records {
        expect (item.mode & ~mode) == 0 and item.name.starts_with(home.prefix)
      }
    }
  }

  expect run_command("layout fields records out").exit_code == 0
  expect survey() == before and read_by_client(home.file) == reading

  // Nothing is remembered once a run is complete.
  main_host().run_function(() => io.rename(home.file, "sent.tsv"))
  expect run_command("layout fields records out").exit_code == 0 and export_mode() == default_mode
}

test "however many runs are stopped, the same people can read the records" (
  home: Home,
  mode: Mode,
  stops: [Stop; 4],
) with scenarios {
  with_tool(() => expect_stops_change_nothing(home, mode, stops))
}

// Generated stops seldom meet the few steps at which one leaves something for the next to spoil.
test "a run that's killed and one that then loses power lose no permissions" with scenarios {
  first = Stop { fault: :kill, after: each(8..=18), adds_column: true, seed: 0 }
  second = Stop { fault: :power_cut, after: each(0..=12), adds_column: false, seed: each(1, 2, 3) }
  with_tool(() => expect_stops_change_nothing(:in_own_folder, 0o640, [first, second]))
}

test "an export is written through a link to a folder that can't be listed" with scenarios {
  with_tool(() => {
    publish_first()
    move_export(:in_own_folder, 0o640)
    set_mode("out/safe", 0o300)
    ran = run_command(second_release(each(LayoutChange.all)))
    expect ran.stderr == "" and ran.exit_code == 0
    expect read_by_client("out/safe/export.tsv") == "3 po=B"
  })
}

test "an absolute link to a missing file in the folder is written through" with scenarios {
  (folder, spelling) = (each("out", "alias"), each("out", "alias", "out/../out"))
  with_tool(() => {
    publish_first()
    main_host().run_function(() => {
      io.remove("out/export.tsv")
      file_details.make_symlink("out", "alias")
      target = system.any_path("{io.real_path(".")}/{spelling}/linked.tsv")
      file_details.make_symlink(target, "out/export.tsv")
    })

    ran = run_command(second_release(each(LayoutChange.all)).replace(" out", " {folder}"))
    expect ran.stderr == "" and ran.exit_code == 0
    expect read_by_client("out/linked.tsv") == "3 po=B"
  })
}

test "a column can be added through a link that goes up and back" with scenarios {
  with_tool(() => {
    publish_first()
    main_host().run_function(() => {
      io.rename("out/export.tsv", "out/real.tsv")
      file_details.make_symlink("../out/real.tsv", "out/export.tsv")
    })

    ran = run_command(second_release(:added_column))
    expect ran.stderr == "" and ran.exit_code == 0
    expect read_by_client("out/real.tsv") == "3 po=B"
  })
}

test "nothing is written through a link that ends in a slash" with scenarios {
  with_tool(() => {
    publish_first()
    main_host().run_function(() => {
      io.rename("out/export.tsv", "out/.export.tsv.set-aside")
      file_details.make_symlink("real.tsv/", "out/export.tsv")
    })

    before = survey()
    expect run_command(second_release(:added_column)).exit_code == 3 and survey() == before
  })
}

// The steps that a relative link can take from each folder. Some of them are links too.
table Step   | from: Str  | spelling: Str | to: Str    | link_target: Str {
  up         | "out"      | ".."          | "."        | ""
  down       | "out"      | "safe"        | "out/safe" | ""
  round      | "out"      | "round"       | "out/safe" | "../out/safe"
  away       | "out"      | "away"        | "out2"     | "../out2"
  from_below | "out/safe" | ".."          | "out"      | ""
  enter      | "."        | "out"         | "out"      | ""
  alias      | "."        | "alias"       | "out"      | "out"
  next_door  | "."        | "out2"        | "out2"     | ""
  from_there | "out2"     | ".."          | "."        | ""
  back       | "out2"     | "back"        | "out"      | "../out"
}

// Walks from the client's folder, and returns the way as a link spells it, and where it ends.
fn walk(turns: [u8]) -> (Text, Text) {
  var way = "", here = "out"
  for turn in turns {
    steps = Step.all.filter(step => step.from == here)
    step = steps[Int(turn) % steps.size]
    (way, here) = ("{way}{step.spelling}/", step.to)
  }

  (way, here)
}

// Which of the client's files is a link, and what that file is called where the link ends, if it
// isn't missing.
table Linked     | link: Str    | kept_as: Str? {
  export         | "export.tsv" | "real"
  set_aside      | "export.tsv" | ".export.tsv.set-aside"
  missing_export | "export.tsv" | none
  map            | "map.json"   | "real"
}

type Turns = List<u8> where it.size <= 6

test "however a relative link is spelled, it works just if it ends in the folder" (
  turns: Turns,
  linked: Linked,
  is_by_second_link: Bool,
  change: LayoutChange,
) with scenarios {
  (way, end) = walk(turns)
  with_tool(() => {
    publish_first()
    set_mode("out/{linked.link}", 0o600)
    main_host().run_function(() => {
      io.make_folders("out/safe")
      io.make_folders("out2")
      for step in Step.all.filter(step => step.link_target != "") {
        at = system.any_path("{step.from}/{step.spelling}")
        file_details.make_symlink(system.any_path(step.link_target), at)
      }

      link: Path = "out/{linked.link}"
      if linked.kept_as is some(name) { io.rename(link, system.any_path("{end}/{name}")) }
      io.remove(link)
      if is_by_second_link { file_details.make_symlink("second", link) }
      at: Path = if is_by_second_link { "out/second" } else { link }
      file_details.make_symlink(system.any_path("{way}real"), system.any_path(at.display()))
    })

    (before, real) = (survey(), read_file("{end}/real"))
    ran = run_command(second_release(change))
    if end is "." | "out2" {
      expect ran.exit_code == 2 and survey() == before and read_file("{end}/real") == real
      return
    }

    expect ran.stderr == "" and ran.exit_code == 0
    expect read_file("{end}/real") != real and read_file("{end}/.export.tsv.set-aside") is none
    expect survey().any(item => item.name == linked.link and item.is_link)
    main_host().run_function(() => {
      expect Reader.open(io.read_text("out/map.json"), io.read_text("out/export.tsv")).next()?.id
        == "3"
      mode = file_details.metadata(system.any_path("{end}/real"), false)?.mode
      expect (mode == 0o600) == (linked.kept_as is not none)
    })
  })
}

test "whatever a stopped run leaves, a folder that then loses its map isn't started afresh" (
  home: Home,
  stop: Stop,
) with scenarios {
  with_tool(() => {
    publish_first()
    move_export(home, 0o640)
    command = second_release(if stop.adds_column { :added_column } else { :unchanged })
    _ = run_until(stop)
    scenarios.remove_file("out/map.json")
    (before, aside) = (survey(), "{home.prefix}.export.tsv.set-aside")
    for options in ["", " --dry-run", " --new-client", " --new-client --dry-run"] {
      ran = run_command(command + options)
      expect ran.exit_code == 2 and ran.stderr.contains("Put back the map") and survey() == before
      expect ran.stderr.contains(lost_map_of_aside(aside)) == before.any(item => item.name == aside)
    }
  })
}

test "a new client doesn't get the permissions that a stopped run left" with scenarios {
  after = each(0..=20)
  with_tool(() => {
    publish_first()
    default_mode = export_mode()
    set_mode("out/export.tsv", 0o666)
    command = second_release(:added_column)
    _ = run_until(Stop { fault: :kill, after, adds_column: true, seed: 0 })
    main_host().run_function(
      () => for name in ["map.json", "export.tsv", ".export.tsv.set-aside"] {
        io.remove("out/{name}")
      }
    )
    expect run_command("{command} --new-client").exit_code == 0 and export_mode() == default_mode
    expect survey().map(item => item.name) == ["export.tsv", "map.json"]
  })
}

test "a mode that's set after a stopped run is the one that's kept" with scenarios {
  (first, second) = (each(10..=20), each(5..=15))
  with_tool(() => {
    publish_first()
    command = second_release(:added_column)
    _ = run_until(Stop { fault: :kill, after: first, adds_column: true, seed: 0 })
    if export_mode() is none { return }
    set_mode("out/export.tsv", 0o600)
    write_file(
      "layout",
      vendor_json.replace(
        "10}",
        `10}, {"name": "D1", "type": "date"}, {"name": "F1", "type": "flag"}`,
      ),
    )
    _ = run_until(Stop { fault: :kill, after: second, adds_column: true, seed: 0 })
    expect run_command(command).exit_code == 0 and export_mode() == 0o600
  })
}

test "a file that can't be written exits with 3, and is named" with scenarios {
  with_tool(() => {
    publish_first()
    (before, command) = (client_files(), second_release(each(LayoutChange.all)))
    path = each("out/map.json", "out/export.tsv")
    main_host().run_function(() => file_details.chmod(system.any_path(path), 0o400))
    expect run_command(command)
      == CommandResult { exit_code: 3, stderr: "spare-columns: {path}: access is denied\n" }
    expect client_files() == before
  })
}

test "a folder that can't be made exits with 3" with scenarios {
  with_tool(() => {
    main_host().run_function(() => file_details.chmod(".", 0o500))
    expect run_command("layout fields records out --new-client")
      == CommandResult { exit_code: 3, stderr: "spare-columns: out: access is denied\n" }
  })
}

test "a report that's lost exits with 3" with scenarios {
  with_tool(() => {
    tool = start_command("layout fields records out --new-client", has_piped_output: true)
    tool.close_output()
    expect tool.wait_for_exit(1m) == 3 and read_file("out/export.tsv") == first_export
  })
}

test "a command line that's wrong exits with 2" with scenarios {
  with_tool(() => {
    ran = run_command("layout fields records" + each("", " out --new-client --effort 0", " out -x"))
    expect ran.exit_code == 2 and client_files() == (none, none)
  })
}
