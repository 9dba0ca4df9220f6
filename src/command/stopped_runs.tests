// Runs that are stopped by a kill, a power cut or a disk error.
import io
import server/scenarios { CommandResult, main_host, read_file, run_command, write_file }
import ../main { with_tool }
import ./clients {
  Client, LayoutChange, client_files, lost_map_of_aside, publish_first, read_by_client,
  second_client, second_release,
}
import ./machine {
  Home, Mode, change_count, export_mode, most_changes, move_export, set_mode, survey,
}
import ./random_clients { ModelField, model_client }

test "whatever stops a run, the old reader reads what's left, and a rerun mends it" with scenarios {
  change = each(LayoutChange.all)
  with_tool(() => {
    publish_first()
    (first_map, command) = (read_file("out/map.json"), second_release(change))
    ran = simulate(() => run_command(command))

    has_new_map = read_file("out/map.json") != first_map
    match read_by_client() {
      some("1 po=A7 2 queue=") => expect change.keeps_export or not has_new_map
      some("3 po=B") => expect has_new_map
      some(other) => panic("the client read {other}")
      none => expect not change.keeps_export
    }

    if ran.exit_code == 0 { expect read_by_client() == "3 po=B" }
    expect run_command(command).exit_code == 0 and read_by_client() == "3 po=B"
  })
}

test "a disk with no room for the export leaves both files as they were" with scenarios {
  with_tool(() => {
    publish_first()
    (before, command) = (client_files(), second_release(each(LayoutChange.all)))
    write_file("records", "id,kind,status,po,queue\n" + "3,order,paid,B,\n".repeat(2000))
    main_host().edit_disk(disk => { disk.free_bytes = 10_000 })
    expect run_command(command).exit_code == 3 and client_files() == before
  })
}

test "a private export is still private after a run that's killed and run again" with scenarios {
  with_tool(() => {
    publish_first()
    set_mode("out/export.tsv", 0o600)
    command = second_release(:added_column)
    _ = simulate(only: [:crash], () => run_command(command))
    expect run_command(command).exit_code == 0 and export_mode() == 0o600
  })
}

type Fault = kill | power_cut | disk_error

// Each of four stops in a row may leave two more unfinished files to clear.
type Changes = Int where 0 <= it <= most_changes + 4 * 2

// A run that's stopped after that many changes to the disk.
data Stop { fault: Fault, after: Changes, adds_column: Bool, seed: u8 }

fn run_until(stop: Stop) -> CommandResult {
  main_host().edit_disk(disk => match stop.fault {
    :kill => disk.snapshot_at = stop.after
    :power_cut => disk.power_loss_after = stop.after
    :disk_error => disk.failing_changes = [stop.after]
  })

  ran = run_command("layout fields records out")
  main_host().edit_disk(disk => {
    match stop.fault {
      :kill => disk = disk.at_snapshot()
      :power_cut => disk.restart(stop.seed)
      :disk_error => {}
    }

    (disk.snapshot_at, disk.power_loss_after, disk.failing_changes) = (-1, -1, [])
  })

  ran
}

// It follows a second release that added a column, and adds another.
fn write_third_release() {
  client = second_client(:added_column)
  Client { ..client, columns: client.columns + [`{"name": "F1", "type": "flag"}`] }.write()
}

test "most_changes reaches the last step of a run, and of one that follows a kill" with scenarios {
  with_tool(() => {
    publish_first()
    move_export(each(Home.all), 0o640)
    command = second_release(:added_column)
    if each(true, false) {
      _ = run_until(Stop {
        fault: :kill,
        after: each(0..=most_changes),
        adds_column: true,
        seed: 0,
      })

      write_third_release()
    }

    count_before = change_count()
    expect run_command(command).exit_code == 0 and change_count() - count_before <= most_changes
  })
}

fn expect_stops_change_nothing(home: Home, mode: Mode, stops: [Stop]) {
  var columns: List<Text> = ["T0"]
  wanted = [ModelField { name: "po", kinds: ["a"], statuses: ["open"] }]
  model_client(columns, wanted).write()
  expect run_command("layout fields records out --new-client").exit_code == 0
  (default_mode, reading) = (export_mode(), read_by_client())
  move_export(home, mode)
  before = survey()

  for stop in stops {
    if stop.adds_column { columns.push("T{columns.size}") }
    model_client(columns, wanted).write()
    ran = run_until(stop)

    // An error in setting a new file's mode doesn't stop a run. std warns, and leaves that file to
    // its owner alone, who puts it right here.
    if stop.fault is :disk_error and ran.exit_code == 0 {
      expect export_mode() == mode or export_mode() == (mode & 0o700)
      set_mode(home.file, mode)
      set_mode("out/map.json", default_mode else panic("there was an export"))
    }

    if read_by_client(home.file) is some(left) { expect left == reading and export_mode() == mode }

    // After a power cut, an unfinished file may not have been given all of its mode yet.
    for item in survey() {
      if item.has_records {
        expect (item.mode & ~mode) == 0 and item.name.starts_with(home.prefix)
      }
    }
  }

  expect run_command("layout fields records out").exit_code == 0
  expect survey() == before and read_by_client(home.file) == reading

  // Nothing is remembered once a run is complete.
  main_host().run_function(() => io.rename(home.file, "sent.tsv"))
  expect run_command("layout fields records out").exit_code == 0 and export_mode() == default_mode
}

test "however many runs are stopped, the same people can read the records" (
  home: Home,
  mode: Mode,
  stops: [Stop; 4],
) with scenarios {
  with_tool(() => expect_stops_change_nothing(home, mode, stops))
}

// Generated stops seldom meet the few steps at which one leaves something for the next to spoil.
test "a run that's killed and one that then loses power lose no permissions" with scenarios {
  first = Stop { fault: :kill, after: each(0..=most_changes), adds_column: true, seed: 0 }
  second = Stop {
    fault: :power_cut,
    after: each(0..=most_changes),
    adds_column: false,
    seed: each(1, 2, 3),
  }

  with_tool(() => expect_stops_change_nothing(:in_own_folder, 0o640, [first, second]))
}

test "whatever a stopped run leaves, a folder that then loses its map isn't started afresh" (
  home: Home,
  stop: Stop,
) with scenarios {
  with_tool(() => {
    publish_first()
    move_export(home, 0o640)
    command = second_release(if stop.adds_column { :added_column } else { :unchanged })
    _ = run_until(stop)
    scenarios.remove_file("out/map.json")
    (before, aside) = (survey(), "{home.prefix}.export.tsv.set-aside")
    for options in ["", " --dry-run", " --new-client", " --new-client --dry-run"] {
      ran = run_command(command + options)
      expect ran.exit_code == 2 and ran.stderr.contains("Put back the map") and survey() == before
      expect ran.stderr.contains(lost_map_of_aside(aside)) == before.any(item => item.name == aside)
    }
  })
}

test "a new client doesn't get the permissions that a stopped run left" with scenarios {
  after = each(0..=most_changes)
  with_tool(() => {
    publish_first()
    default_mode = export_mode()
    set_mode("out/export.tsv", 0o666)
    command = second_release(:added_column)
    _ = run_until(Stop { fault: :kill, after, adds_column: true, seed: 0 })
    main_host().run_function(
      () => for name in ["map.json", "export.tsv", ".export.tsv.set-aside"] {
        io.remove("out/{name}")
      }
    )
    expect run_command("{command} --new-client").exit_code == 0 and export_mode() == default_mode
    expect survey().map(item => item.name) == ["export.tsv", "map.json"]
  })
}

test "a mode that's set after a stopped run is the one that's kept" with scenarios {
  (first, second) = (each(0..=most_changes), each(0..=most_changes))
  with_tool(() => {
    publish_first()
    command = second_release(:added_column)
    _ = run_until(Stop { fault: :kill, after: first, adds_column: true, seed: 0 })
    if export_mode() is none { return }
    set_mode("out/export.tsv", 0o600)
    write_third_release()
    _ = run_until(Stop { fault: :kill, after: second, adds_column: true, seed: 0 })
    expect run_command(command).exit_code == 0 and export_mode() == 0o600
  })
}
