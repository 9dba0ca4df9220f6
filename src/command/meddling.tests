// Other runs, and people, who change the client's folder during a run.
import file_details
import io
import sim
import server/scenarios { CommandResult, check_concurrent, read_file, run_command, write_file }
import ../main { with_tool }
import ../old_reader { OldReader }
import ./clients { publish_first, second_release }
import ./machine { all_files, as_root, change_count }

table Run | arguments: Str {
  first   | "layout fields records out --new-client"
  second  | "layout fields2 records2 out --new-client"
  dry_run | "layout fields2 records2 out --new-client --dry-run"
}

test "two runs at once act as if one ran after the other" with scenarios {
  (one, other) = (each(Run.all), each(Run.all))
  with_tool(() => check_concurrent(one.arguments, other.arguments))
}

// What someone does during a run on the folder `current`. That's out, or a link to it, and beta is
// another client's.
table Meddling   | message: Str {
  relink         | "current is no longer the folder that the run began with"
  replace_folder | "current is no longer the folder that the run began with"
  move_folder    | "current is no longer the folder that the run began with"
  put_back_map   | "map.json has changed since it was read"
  edit_map       | "map.json has changed since it was read"
  remove_map     | "map.json has gone since it was read"
}

// Publishes two clients whose maps are identical, and keeps a backup that's a different map.
fn publish_two_clients(meddling: Meddling) {
  publish_first()
  expect run_command("layout fields records beta --new-client").exit_code == 0
  write_file(
    "backup",
    (read_file("out/map.json") else panic("it was written")).replace("po", "ref"),
  )
  as_root(() => if meddling is :relink {
    file_details.make_symlink("out", "current")
  } else {
    io.rename("out", "current")
  })
}

fn meddle(meddling: Meddling) {
  as_root(() => match meddling {
    :relink => {
      io.remove("current")
      file_details.make_symlink("beta", "current")
    }
    :replace_folder => {
      io.rename("current", "out")
      io.rename("beta", "current")
    }
    :move_folder => io.rename("current", "out")
    :put_back_map => io.rename("backup", "current/map.json")
    :remove_map => io.remove("current/map.json")
    :edit_map => io.open_to_write("current/map.json").add("\n")
  })
}

type Beginning = published | set_aside | behind_links | new_client

// Leaves the folder `current` as the run finds it, and returns the run's command line.
fn begin(beginning: Beginning, meddling: Meddling) -> Text {
  publish_two_clients(meddling)
  as_root(() => match beginning {
    :published => {}
    :set_aside => io.rename("current/export.tsv", "current/.export.tsv.set-aside")
    :behind_links => {
      io.make_folders("current/safe")
      for name in ["map.json", "export.tsv"] {
        io.rename("current/{name}", "current/safe/{name}")
        file_details.make_symlink_below(io.Folder.open_to_edit("current"), name, "safe/{name}")
      }
    }
    :new_client => for name in ["map.json", "export.tsv"] { io.remove("current/{name}") }
  })

  second_release(:added_column).replace(" out", " current --new-client")
}

fn stopped_by(message: Str) -> CommandResult {
  CommandResult { exit_code: 3, stderr: "spare-columns: nothing was written, since {message}\n" }
}

// Makes a change at the run's first step after reading its export back, and expects the run to stop
// and write nothing. `prepare` returns the command line.
fn expect_stopped(prepare: fn() -> Text, change: concurrent fn(), message: Str) {
  var step = 0, is_found = false
  while not is_found {
    step += 1
    with_tool(() => {
      (command, checks) = (prepare(), OldReader.open.calls.size)
      (ran, changed) = sim.pause_at_file_operation(
        step,
        1m,
        () => run_command(command),
        _ => {
          if OldReader.open.calls.size == checks { return none }
          change()
          some(all_files())
        },
      )

      files = (changed else panic("the run never read its export back")) else return
      expect ran == stopped_by(message) and all_files() == files
      is_found = true
    })
  }
}

test "if the folder or its map changes during a run, the run says so and writes nothing"
    with scenarios {
  meddling = each(Meddling.all)
  expect_stopped(() => begin(:published, meddling), () => meddle(meddling), meddling.message)
}

test "an export that appears during a new client's run is left alone" with scenarios {
  name = each("export.tsv", ".export.tsv.set-aside")
  expect_stopped(
    () => "layout fields records out --new-client",
    () => write_file("out/{name}", "sent"),
    "{name} has appeared",
  )
}

data Ending { exit_code: Int, stderr: Text, files: Map<Text, List<u8>> }

// Plays a scene on a machine of its own. `play` is given the run's command line.
fn ending_of(beginning: Beginning, meddling: Meddling, play: fn(Str) -> CommandResult) -> Ending {
  var ending: Ending? = none
  with_tool(() => {
    ran = play(begin(beginning, meddling))
    ending = Ending { exit_code: ran.exit_code, stderr: ran.stderr, files: all_files() }
  })

  ending else panic("the scene was played")
}

// How far a run has got. The map that it saves is the first to have the column D1.
data Progress { change_count: Int, has_replaced_map: Bool }

fn progress() -> Progress {
  map_json = as_root(() => io.read_text("current/map.json") catch _ { "" })
  Progress { change_count: change_count(), has_replaced_map: map_json.contains("D1") }
}

// README.md gives the moment in which a change to the map is lost, from the run's last look at it
// to replacing it. Its steps are a sync and a rename, and at most four that change nothing on the
// disk.
const unnoticed_changes = ["sync", "rename"].size
const unnoticed_steps = unnoticed_changes + 4

// A change that the run meets as it starts, or one that comes once it's saving, has to end as if it
// came before the run or after it. Any in between has to stop the run.
test "at whichever step the folder or its map changes, no map is lost and no records stray"
    with scenarios {
  set_time_limit(120s)
  (beginning, meddling) = (each(Beginning.all), each(Meddling.all))
  if beginning is :new_client and meddling is :edit_map | :remove_map { return }
  message = if beginning is :new_client {
    meddling.message.replace("changed since it was read", "appeared")
  } else {
    meddling.message
  }

  before = ending_of(beginning, meddling, command => {
    meddle(meddling)
    run_command(command)
  })

  stopped = ending_of(beginning, meddling, _ => {
    meddle(meddling)
    stopped_by(message)
  })

  after = ending_of(beginning, meddling, command => {
    ran = run_command(command)
    meddle(meddling)
    ran
  })

  var endings = List<Ending>(), steps = List<Progress>(), is_over = false
  while not is_over {
    ending = ending_of(beginning, meddling, command => {
      (ran, step) = sim.pause_at_file_operation(
        endings.size + 1,
        1m,
        () => run_command(command),
        _ => {
          reached = progress()
          meddle(meddling)
          reached
        },
      )

      is_over = step is none
      if step is some(reached) { steps.push(reached) } else { meddle(meddling) }
      ran
    })

    endings.push(ending)
  }

  // The run holds its folder from its first step, but a map counts only once it has been read.
  is_of_map = meddling is :put_back_map | :edit_map | :remove_map
  first = endings.find(stopped) else panic("the run never stopped")
  last = endings.find_last_where(ending => ending == stopped) else panic("it stopped once")
  expect endings[..first].all(ending => ending == before) and (is_of_map or first == 1)
  expect endings[first..=last].all(ending => ending == stopped)

  if not is_of_map {
    expect endings[last + 1..].all(ending => ending == after)
    return
  }

  replaced = steps.find_where(step => step.has_replaced_map) else panic("the map was replaced")
  expect steps[replaced].change_count - steps[last].change_count == unnoticed_changes
  expect endings[min(replaced, last + 1 + unnoticed_steps)..].all(ending => ending == after)
}
