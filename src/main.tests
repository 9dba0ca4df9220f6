// These tests run the real main, and the real old reader, on a simulated machine. They cover
// ordinary runs and exit codes, and command/ has a file for each other topic.
import file_details
import server/scenarios {
  CommandResult, main_host, read_file, run_command, start_command, write_file,
}
import ./command/clients {
  Client, LayoutChange, client_files, crowded_client, expect_refused, first_client, first_export,
  paid_on, po, publish_first, queue, second_release, text_columns, text_field,
}
import ./old_reader { OldReader }

// Plays a scene on a new machine, which has the program and two sets of inputs.
pub fn with_tool(scene: fn()) {
  scenarios.run(main, autostart: false, () => {
    first_client.write()
    crowded_client.write("2")
    scene()
  })
}

test "a second run with the same input writes the same files" with scenarios {
  with_tool(() => {
    publish_first()
    map_json = read_file("out/map.json")
    expect read_file("out/export.tsv") == first_export
    expect run_command("layout fields records out").stdout.starts_with("T1 text(10): po, queue\n")
    expect read_file("out/map.json") == map_json and read_file("out/export.tsv") == first_export
  })
}

test "a field that won't fit is explained, and the rest is exported" with scenarios {
  with_tool(() => {
    publish_first()

    // --new-client doesn't discard a map that's there.
    ran = run_command("layout fields2 records2 out" + each("", " --new-client"))
    expect ran.exit_code == 1 and ran.stdout.contains("T1: meets po on order/paid\n")
    expect ran.stdout.contains("Placed 1 of 2 fields")
    expect read_file("out/export.tsv") == "id\tkind\tstatus\tT1\n3\torder\tpaid\tB8\n"
  })
}

test "a removed field's place stays reserved from run to run, until it returns" with scenarios {
  with_tool(() => {
    publish_first()
    first_map = read_file("out/map.json")
    records = "id,kind,status,queue,paid_on\n3,order,paid,,2027-01-09\n"
    Client { ..first_client, fields: [queue, paid_on], records }.write("3")

    // The second of these runs knows of po only as a field that was removed.
    for _ in 0..2 {
      ran = run_command("layout fields3 records3 out")
      expect ran.exit_code == 1 and ran.stdout.contains("older maps have po there on order/paid\n")
      expect read_file("out/export.tsv") == "id\tkind\tstatus\tT1\n3\torder\tpaid\t\\N\n"
    }

    expect run_command("layout fields records out").exit_code == 0
    expect read_file("out/map.json") == first_map
  })
}

test "a dry run writes nothing" with scenarios {
  with_tool(() => {
    ran = run_command("layout fields records out --new-client --dry-run")
    expect ran.exit_code == 0 and ran.stdout.ends_with("Nothing was written.\n")
    expect read_file("out/map.json") is none and read_file("out/export.tsv") is none
  })
}

test "a change that would move a published field is refused" with scenarios {
  with_tool(() => {
    publish_first()
    write_file("fields", "[{po}, {queue.replace(`["ticket"]`, `["ticket", "order"]`)}]")
    expect_refused(
      "layout fields records out",
      "a published field can't keep its position: fields po and queue are both in column T1, "
        + "and would meet on order/open, order/paid",
    )
  })
}

test "a field that its column can no longer carry is placed afresh under a new name"
    with scenarios {
  with_tool(() => {
    publish_first()
    Client {
      ..first_client,
      columns: text_columns([1, 10]),
      fields: [text_field("po2", 10, ["order"])],
      records: "id,kind,status,po2\n1,order,open,A7\n",
    }.write()

    // The second of these runs loads the map that the first saved.
    for _ in 0..2 {
      ran = run_command("layout fields records out")
      expect ran.stderr == "" and ran.exit_code == 0
      expect ran.stdout.starts_with("T1 text(1): po (removed), queue (removed)\n")
      expect read_file("out/export.tsv") == "id\tkind\tstatus\tT1\tT2\n1\torder\topen\t\\N\tA7\n"
    }

    // They can't come back as they were.
    write_file("fields", "[{po}]")
    expect_refused(
      "layout fields records out",
      "a published field can't keep its position: field po is text(10), which doesn't fit its "
        + "column T1, text(1)",
    )
  })
}

test "bad input is refused, and names its file" with scenarios {
  with_tool(() => {
    publish_first()
    expect_refused("layout fields gone out", "gone: no such file or folder")
    expect_refused(
      "layout fields records2 out",
      "records2: the column paid_on isn't one of the fields",
    )
    expect_refused(
      "layout fields out/export.tsv out",
      "out/export.tsv: the export would replace it",
    )
    write_file("fields", "[{po}, {po}]")
    expect_refused("layout fields records out", "fields: field po: that name is already taken")
  })
}

test "a bad value refuses the run, even if its field was left out" with scenarios {
  with_tool(() => {
    publish_first()
    write_file("records2", "id,kind,status,po,paid_on\n3,order,paid,B8,soon\n")
    expect_refused(
      "layout fields2 records2 out",
      `records2: line 2: paid_on is date, so it can't be "soon"`,
    )
  })
}

test "nothing is written if the old reader can't read it" with scenarios {
  with_tool(() => {
    OldReader.next.answer_next(none)
    expect run_command("layout fields records out --new-client") == CommandResult {
      exit_code: 3,
      stderr: "spare-columns: nothing was written, since the old reader disagrees: "
        + "record 1 is missing\n",
    }

    expect read_file("out/map.json") is none and read_file("out/export.tsv") is none
  })
}

test "a file that can't be written exits with 3, and is named" with scenarios {
  with_tool(() => {
    publish_first()
    (before, command) = (client_files(), second_release(each(LayoutChange.all)))
    path = each("out/map.json", "out/export.tsv")
    main_host().run_function(() => file_details.chmod(system.any_path(path), 0o400))
    expect run_command(command)
      == CommandResult { exit_code: 3, stderr: "spare-columns: {path}: access is denied\n" }
    expect client_files() == before
  })
}

test "a folder that can't be made exits with 3" with scenarios {
  with_tool(() => {
    main_host().run_function(() => file_details.chmod(".", 0o500))
    expect run_command("layout fields records out --new-client")
      == CommandResult { exit_code: 3, stderr: "spare-columns: out: access is denied\n" }
  })
}

test "a report that's lost exits with 3" with scenarios {
  with_tool(() => {
    tool = start_command("layout fields records out --new-client", has_piped_output: true)
    tool.close_output()
    expect tool.wait_for_exit(1m) == 3 and read_file("out/export.tsv") == first_export
  })
}

test "a command line that's wrong exits with 2" with scenarios {
  with_tool(() => {
    ran = run_command("layout fields records" + each("", " out --new-client --effort 0", " out -x"))
    expect ran.exit_code == 2 and client_files() == (none, none)
  })
}
