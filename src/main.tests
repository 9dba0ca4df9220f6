// These tests run the real main, and the real Go reader, on a simulated machine.
import file_details
import random
import sim
import system { FakeDisk }
import server/scenarios {
  CommandResult, check_concurrent, main_host, read_file, run_command, start_command, write_file,
}
import ./command/clients {
  LayoutChange, client_files, edit_file, expect_placed, expect_refused, first_export,
  lost_map_of_aside, paid_on, po, publish_first, published_text, queue, read_by_client,
  second_release, text_entry, text_field, vendor_json, write_client,
}
import ./command/machine {
  Home, Mode, all_files, as_root, export_mode, move_export, set_mode, survey,
}
import ./command/random_clients { ModelField, model_table, revised, write_release }
import ./old_reader { OldReader, Reader }

fn with_tool(scene: fn()) {
  scenarios.run(
    main,
    autostart: false,
    files: [
      ("layout", vendor_json),
      ("fields", "[{po}, {queue}]"),
      ("records", "id,kind,status,po,queue\n1,order,open,A7,\n2,ticket,open,,\n"),
      ("fields2", "[{paid_on}, {po}]"),
      ("records2", "id,kind,status,po,paid_on\n3,order,paid,B8,2027-01-09\n"),
    ],
    scene,
  )
}

test "a second run with the same input writes the same files" with scenarios {
  with_tool(() => {
    publish_first()
    map_json = read_file("out/map.json")
    expect read_file("out/export.tsv") == first_export
    expect run_command("layout fields records out").stdout.starts_with("T1 text(10): po, queue\n")
    expect read_file("out/map.json") == map_json and read_file("out/export.tsv") == first_export
  })
}

test "a field that won't fit is explained, and the rest is exported" with scenarios {
  with_tool(() => {
    publish_first()

    // --new-client doesn't discard a map that's there.
    ran = run_command("layout fields2 records2 out" + each("", " --new-client"))
    expect ran.exit_code == 1 and ran.stdout.contains("T1: meets po on order/paid\n")
    expect ran.stdout.contains("Placed 1 of 2 fields")
    expect read_file("out/export.tsv") == "id\tkind\tstatus\tT1\n3\torder\tpaid\tB8\n"
  })
}

test "a removed field's place stays reserved from run to run, until it returns" with scenarios {
  with_tool(() => {
    publish_first()
    first_map = read_file("out/map.json")
    write_file("fields3", "[{queue}, {paid_on}]")
    write_file("records3", "id,kind,status,queue,paid_on\n3,order,paid,,2027-01-09\n")

    // The second of these runs knows of po only as a field that was removed.
    for _ in 0..2 {
      ran = run_command("layout fields3 records3 out")
      expect ran.exit_code == 1 and ran.stdout.contains("older maps have po there on order/paid\n")
      expect read_file("out/export.tsv") == "id\tkind\tstatus\tT1\n3\torder\tpaid\t\\N\n"
    }

    expect run_command("layout fields records out").exit_code == 0
    expect read_file("out/map.json") == first_map
  })
}

test "--effort says when the search gives up" with scenarios {
  with_tool(() => {
    // Each pair of these meets, and there are two columns. It takes a search two steps to see that.
    write_file(
      "layout",
      """
        \{"kinds": \{"p": ["open"], "q": ["open"], "r": ["open"]},
         "columns": [\{"name": "F1", "type": "flag"}, \{"name": "F2", "type": "flag"}]}
        """,
    )
    write_file(
      "fields",
      """
        [\{"name": "a", "type": "flag", "kinds": ["p", "q"]},
         \{"name": "b", "type": "flag", "kinds": ["q", "r"]},
         \{"name": "c", "type": "flag", "kinds": ["r", "p"]}]
        """,
    )
    write_file("records", "id,kind,status,a,b,c\n")

    (option, reason) = each(
      (" --effort 1 --dry-run", "The search gave up, so it may still fit. Try a larger --effort."),
      (
        " --effort 1",
        "The search gave up, so it might have fit. Now that the other fields are published, "
          + "they can't move to make room.",
      ),
      (" --effort 2", "No arrangement has room for it as well as a, b."),
      ("", "No arrangement has room for it as well as a, b."),
    )
    ran = run_command("layout fields records out --new-client{option}")
    expect ran.exit_code == 1 and ran.stdout.contains("Left out: c, flag\n  {reason}\n")
  })
}

test "a run that has published its map doesn't suggest a larger --effort" with scenarios {
  with_tool(() => {
    // These all fit, but only if d or a is moved from the first column that's free.
    write_release(
      ["T0", "T1"],
      [
        ModelField { name: "a", kinds: ["a"], statuses: ["open"] },
        ModelField { name: "d", kinds: ["c"], statuses: ["open"] },
        ModelField { name: "b", kinds: ["a", "b"], statuses: ["open"] },
        ModelField { name: "c", kinds: ["b", "c"], statuses: ["open"] },
      ],
    )

    command = "layout fields records out --new-client"
    expect run_command("{command} --dry-run").exit_code == 0
    ran = run_command("{command} --effort 1")
    expect ran.exit_code == 1 and run_command(command).exit_code == 1
    expect not ran.stdout.contains("Try a larger --effort")
  })
}

test "a dry run writes nothing" with scenarios {
  with_tool(() => {
    ran = run_command("layout fields records out --new-client --dry-run")
    expect ran.exit_code == 0 and ran.stdout.ends_with("Nothing was written.\n")
    expect read_file("out/map.json") is none and read_file("out/export.tsv") is none
  })
}

test "a folder with no map needs --new-client" with scenarios {
  with_tool(
    () => expect_refused(
      "layout fields records out" + each("", " --dry-run"),
      "there's no map.json in the folder. For a new client, add --new-client",
    )
  )
}

test "a folder that has lost its map isn't taken for a new client's" with scenarios {
  with_tool(() => {
    publish_first()
    scenarios.remove_file("out/map.json")

    // Placed afresh, paid_on would take the column that po was published in.
    expect_refused(
      "layout fields2 records2 out" + each("", " --new-client") + each("", " --dry-run"),
      "the folder has an export.tsv but no map.json. Put back the map that it was written with, "
        + "or its published fields could move",
    )
  })
}

test "a folder whose export is set aside isn't taken for a new client's" with scenarios {
  with_tool(() => {
    // Placed afresh, these two would change columns.
    wanted = [text_field("po_number", 10, ["invoice"]), text_field("approver", 10, ["invoice"])]
    rows = "po_number,approver\n1,invoice,open,PO-7,Ada\n2,order,open,,\n"
    last_export = "id\tkind\tstatus\tT1\tT2\n1\tinvoice\topen\tAda\tPO-7\n"
    write_client([10, 20], wanted, rows)
    write_file("out/.export.tsv.set-aside", last_export)
    expect_refused(
      "layout fields records out" + each(" --new-client", "") + each("", " --dry-run"),
      lost_map_of_aside(".export.tsv.set-aside"),
    )

    expect read_file("out/.export.tsv.set-aside") == last_export
    applies = `{"invoice": ["open", "paid"]}`
    write_client([10, 20], wanted, rows, [
      published_text("approver", 10, "T1", applies),
      published_text("po_number", 10, "T2", applies),
    ])

    expect_placed(
      "T1 text(10): approver\nT2 text(20): po_number",
      "2 of 2 fields",
      options: "--new-client",
    )

    expect survey().map(item => item.name) == ["export.tsv", "map.json"]
  })
}

test "a link to a map that's missing isn't taken for a new client's folder" with scenarios {
  with_tool(() => {
    main_host().run_function(() => {
      io.make_folders("out")
      file_details.make_symlink("gone.json", "out/map.json")
    })

    expect_refused(
      "layout fields records out --new-client",
      "map.json is a link to a file that's missing",
    )
  })
}

test "a change that would move a published field is refused" with scenarios {
  with_tool(() => {
    publish_first()
    write_file("fields", "[{po}, {queue.replace(`["ticket"]`, `["ticket", "order"]`)}]")
    expect_refused(
      "layout fields records out",
      "a published field can't keep its position: fields po and queue are both in column T1, "
        + "and would meet on order/open, order/paid",
    )
  })
}

test "a field that its column can no longer carry is placed afresh under a new name"
    with scenarios {
  with_tool(() => {
    publish_first()
    write_file(
      "layout",
      vendor_json.replace(`10}`, `1}, {"name": "T2", "type": "text", "width": 10}`),
    )
    write_file("fields", "[{po.replace(`"po"`, `"po2"`)}]")
    write_file("records", "id,kind,status,po2\n1,order,open,A7\n")

    // The second of these runs loads the map that the first saved.
    for _ in 0..2 {
      ran = run_command("layout fields records out")
      expect ran.stderr == "" and ran.exit_code == 0
      expect ran.stdout.starts_with("T1 text(1): po (removed), queue (removed)\n")
      expect read_file("out/export.tsv") == "id\tkind\tstatus\tT1\tT2\n1\torder\topen\t\\N\tA7\n"
    }

    // They can't come back as they were.
    write_file("fields", "[{po}]")
    expect_refused(
      "layout fields records out",
      "a published field can't keep its position: field po is text(10), which doesn't fit its "
        + "column T1, text(1)",
    )
  })
}

test "bad input is refused, and names its file" with scenarios {
  with_tool(() => {
    publish_first()
    expect_refused("layout fields gone out", "gone: no such file or folder")
    expect_refused(
      "layout fields records2 out",
      "records2: the column paid_on isn't one of the fields",
    )
    expect_refused(
      "layout fields out/export.tsv out",
      "out/export.tsv: the export would replace it",
    )
    write_file("fields", "[{po}, {po}]")
    expect_refused("layout fields records out", "fields: field po: that name is already taken")
  })
}

test "the export doesn't replace the map or the fields file" with scenarios {
  with_tool(() => {
    publish_first()
    if each(true, false) {
      write_file("out/export.tsv", "[{po}, {queue}]")
      expect_refused(
        "layout out/export.tsv records out",
        "out/export.tsv: the export would replace it",
      )
    } else {
      scenarios.remove_file("out/export.tsv")
      main_host().run_function(() => file_details.make_symlink("map.json", "out/export.tsv"))
      expect_refused("layout fields records out", "out/map.json: the export would replace it")
    }
  })
}

const every_file: List<Text> = ["layout", "fields", "records", "map.json", "export.tsv"]

test "if any two of a run's files are one, it's refused, and none of them changes" with scenarios {
  (link, target) = (each(every_file), each(every_file))
  if link == target { return }
  is_new_client = each(true, false)
  with_tool(() => {
    if not is_new_client { publish_first() }
    main_host().run_function(() => {
      io.make_folders("out")
      for name in every_file[..3] { io.rename("./{name}", "out/{name}") }

      // If only the link's name has a file, that's the one that both names get.
      if io.exists("out/{link}") and not io.exists("out/{target}") {
        io.rename("out/{link}", "out/{target}")
      }

      io.remove("out/{link}")
      file_details.make_symlink_below(io.Folder.open_to_edit("out"), link, target)
    })

    before = every_file.map(name => read_file("out/{name}"))
    expect run_command("out/layout out/fields out/records out --new-client").exit_code == 2
    expect every_file.map(name => read_file("out/{name}")) == before
  })
}

test "a bad value refuses the run, even if its field was left out" with scenarios {
  with_tool(() => {
    publish_first()
    write_file("records2", "id,kind,status,po,paid_on\n3,order,paid,B8,soon\n")
    expect_refused(
      "layout fields2 records2 out",
      `records2: line 2: paid_on is date, so it can't be "soon"`,
    )
  })
}

test "a damaged map isn't taken for a missing one" with scenarios {
  with_tool(() => {
    publish_first()
    write_file("out/map.json", "")
    ran = run_command("layout fields records out --new-client")
    expect ran.exit_code == 2 and ran.stderr.starts_with("spare-columns: map.json: ")
    expect read_file("out/map.json") == ""
  })
}

// A client whose map the old writer made.
const old_columns = `[{"name": "T1", "type": "text", "width": 10},`
  + `{"name": "T2", "type": "text", "width": 20},`
  + `{"name": "N1", "type": "number", "width": 8}, {"name": "D1", "type": "date"}]`

const fields_with_no_width =
  `[{"name": "po", "type": "text", "column": "T2", "applies": {"invoice": ["open"]}},`
    + `{"name": "amount", "type": "number", "column": "N1", "applies": {"invoice": ["open"]}}]`

const invoice_po = `{"name": "po", "type": "text", "width": 10, "kinds": ["invoice"]}`

fn write_old_client(old_fields: Str, wanted: [Text], rows: Str, columns: Str = old_columns) {
  kinds = `{"invoice": ["open"], "ticket": ["open"]}`
  write_file("layout", "\{\"kinds\": {kinds}, \"columns\": {old_columns}}")
  write_file("fields", "[{wanted.join(", ")}]")
  write_file("records", "id,kind,status,{rows}")
  write_file("out/map.json", "\{\"columns\": {columns}, \"fields\": {old_fields}}")
}

test "an old map whose fields have no width is taken over" with scenarios {
  with_tool(() => {
    write_old_client(
      fields_with_no_width,
      [
        invoice_po,
        `{"name": "amount", "type": "number", "width": 6, "kinds": ["invoice"]}`,
        `{"name": "queue", "type": "text", "width": 15, "kinds": ["ticket"]}`,
      ],
      "po,amount,queue\n1,invoice,open,PO-7,12.50,\n2,ticket,open,,,sales\n",
    )

    for label in ["queue (new)", "queue"] {
      expect_placed(
        "T1 text(10): unused\nT2 text(20): po, {label}\nN1 number(8): amount\nD1 date: unused",
        "3 of 3 fields",
      )
    }
  })
}

test "an old field with no width keeps its place when it's removed" with scenarios {
  with_tool(() => {
    write_old_client(
      fields_with_no_width,
      [`{"name": "memo", "type": "text", "width": 15, "kinds": ["invoice"]}`],
      "memo\n1,invoice,open,rush\n",
    )

    expect_placed(
      """
        T1 text(10): unused
        T2 text(20): po (removed)
        N1 number(8): amount (removed)
        D1 date: unused

        Left out: memo, text(15)
          Published fields, which can't move, are in every column that can carry it.
          T2: older maps have po there on invoice/open
        """,
      "0 of 1 field",
      exit_code: 1,
    )
  })
}

test "an old field with no width has to fit as the fields file defines it" with scenarios {
  with_tool(() => {
    write_old_client(
      fields_with_no_width,
      [invoice_po.replace("10", "21")],
      "po\n1,invoice,open,PO-7\n",
    )

    expect_refused(
      "layout fields records out",
      "a published field can't keep its position: field po is text(21), which doesn't fit its "
        + "column T2, text(20)",
    )
  })
}

test "an old map's null applies or statuses are empty" with scenarios {
  with_tool(() => {
    write_old_client(
      `[{"name": "gone", "type": "text", "width": 5, "column": "T1", "applies": null},`
        + `{"name": "po", "type": "text", "width": 10, "column": "T2",`
        + ` "applies": {"invoice": ["open"], "ticket": null}},`
        + `{"name": "hours", "type": "number", "width": 4, "column": "N1", "applies": null}]`,
      [
        invoice_po,
        `{"name": "hours", "type": "number", "width": 4, "kinds": ["ticket"]}`,
        `{"name": "memo", "type": "text", "width": 5, "kinds": ["invoice"]}`,
      ],
      "po,hours,memo\n1,invoice,open,PO-7,,rush\n2,ticket,open,,1.5,\n",
    )

    expect_placed(
      "T1 text(10): gone (removed), memo (new)\nT2 text(20): po\n"
        + "N1 number(8): hours\nD1 date: unused",
      "3 of 3 fields",
    )
  })
}

test "an old map's fields may be null, but not missing" with scenarios {
  with_tool(() => {
    write_old_client("null", [invoice_po], "po\n1,invoice,open,PO-7\n")
    expect_placed(
      "T1 text(10): po (new)\nT2 text(20): unused\nN1 number(8): unused\nD1 date: unused",
      "1 of 1 field",
    )

    write_file("out/map.json", "\{\"columns\": {old_columns}}")
    expect_refused("layout fields records out", `map.json: "fields": is needed`)
  })
}

test "an old map's width on a date is ignored" with scenarios {
  with_tool(() => {
    write_old_client(
      `[{"name": "due", "type": "date", "width": 10, "column": "D1",`
        + ` "applies": {"invoice": ["open"]}}]`,
      [`{"name": "due", "type": "date", "kinds": ["invoice"]}`],
      "due\n1,invoice,open,2027-02-01\n",
      columns: old_columns.replace(`"date"`, `"date", "width": 10`),
    )

    expect_placed(
      "T1 text(10): unused\nT2 text(20): unused\nN1 number(8): unused\nD1 date: due",
      "1 of 1 field",
    )
  })
}

test "a published field that gains a kind is split, but only with --split" with scenarios {
  with_tool(() => {
    write_client(
      [10, 20],
      [
        text_field("topic", 15, ["ticket"]),
        text_field("po_number", 10, ["invoice", "order", "ticket"]),
        text_field("queue", 10, ["ticket"]),
      ],
      "topic,po_number,queue\n1,invoice,open,,PO-7,\n2,order,open,,PO-8,\n"
        + "3,ticket,open,late,PO-9,sales\n",
      [
        published_text("po_number", 10, "T1", `{"invoice": ["open", "paid"]}`),
        published_text("queue", 10, "T1", `{"ticket": ["open"]}`),
      ],
    )

    expect_refused(
      "layout fields records out",
      "a published field can't keep its position: fields po_number and queue are both in column "
        + "T1, and would meet on ticket/open",
    )

    expect_placed(
      """
        T1 text(10): po_number [invoice/open, invoice/paid, order/open], queue
        T2 text(20): po_number [ticket/open] (new)

        Left out: topic, text(15)
          Published fields, which can't move, are in every column that can carry it.
          T2: meets po_number on ticket/open
          Not split: no column is free on ticket/open.
        """,
      "2 of 3 fields",
      exit_code: 1,
      options: "--split",
    )

    expect read_file("out/export.tsv")
      == "id\tkind\tstatus\tT1\tT2\n1\tinvoice\topen\tPO-7\t\\N\n2\torder\topen\tPO-8\t\\N\n"
        + "3\tticket\topen\tsales\tPO-9\n"
  })
}

test "if the vendor adds a status that two fields of a column want, the later is split"
    with scenarios {
  with_tool(() => {
    kinds = `{"invoice": ["open", "paid"], "order": ["open"], "ticket": ["open", "paid"]}`
    spare = `"columns": [{"name": "T1", "type": "text", "width": 10},`
      + `{"name": "N1", "type": "number", "width": 8}, {"name": "N2", "type": "number", "width": 12}]`
    (fee, hours) = (
      `{"name": "fee", "type": "number", "width": 6, `,
      `{"name": "hours", "type": "number", "width": 4, `,
    )

    entries = fee
      + `"column": "N1", "applies": {"invoice": ["paid"]}}, `
      + hours
      + `"column": "N1", "applies": {"ticket": ["open"]}}`
    write_file("layout", "\{\"kinds\": {kinds}, {spare}}")
    write_file("fields", "[" + hours + `"kinds": ["ticket"]}, ` + fee + `"statuses": ["paid"]}]`)
    write_file("out/map.json", "\{{spare}, \"fields\": [{entries}]}")
    write_file(
      "records",
      "id,kind,status,hours,fee\n1,invoice,paid,,12.50\n2,ticket,open,1.5,\n3,ticket,paid,2,\n",
    )

    expect_placed(
      """
        T1 text(10): unused
        N1 number(8): fee [invoice/paid], hours
        N2 number(12): fee [ticket/paid] (new)
        """,
      "2 of 2 fields",
      options: "--split",
    )
  })
}

test "a new field is split, keeps its places when it's narrowed, and stays split" with scenarios {
  with_tool(() => {
    whole: List<Text> = [
      text_field("po", 10, ["invoice", "order"]),
      text_field("carrier", 10, ["order", "ticket"]),
    ]
    wanted = whole + [text_field("owner", 10, ["invoice", "ticket"])]
    rows = "po,carrier,owner\n1,invoice,open,PO-7,,Ada\n2,invoice,paid,PO-8,,\n"
      + "3,order,open,,DHL,\n4,ticket,open,,UPS,Ben\n"
    write_client([10, 20], wanted, rows)
    expect_placed(
      """
        T1 text(10): po (new), owner [ticket/open] (new)
        T2 text(20): carrier (new), owner [invoice/open, invoice/paid] (new)
        """,
      "3 of 3 fields",
      options: "--new-client --split",
    )

    first_files = client_files()
    write_client(
      [10, 20],
      whole + [text_field("owner", 10, ["invoice"]), text_field("queue", 10, ["ticket"])],
      "po,carrier,owner,queue\n1,invoice,open,PO-7,,Ada,\n4,ticket,open,,UPS,,sales\n",
    )

    expect_placed(
      """
        T1 text(10): po, owner (reserved)
        T2 text(20): carrier, owner [invoice/open, invoice/paid]

        Left out: queue, text(10)
          Published fields, which can't move, are in every column that can carry it.
          T1: older maps have owner there on ticket/open
          T2: meets carrier on ticket/open
          Not split: no column is free on ticket/open.
        """,
      "3 of 4 fields",
      exit_code: 1,
      options: "--split",
    )

    write_client([10, 20], wanted, rows)
    expect_placed(
      """
        T1 text(10): po, owner [ticket/open]
        T2 text(20): carrier, owner [invoice/open, invoice/paid]
        """,
      "3 of 3 fields",
    )

    expect client_files() == first_files
  })
}

test "a dry run shows whole fields placed first, and then the others split" with scenarios {
  with_tool(() => {
    write_client(
      [10, 20, 30],
      [
        text_field("po", 10, ["invoice"]),
        text_field("carrier", 20, ["order"]),
        text_field("topic", 30, ["ticket"]),
        text_entry("note", 25),
        text_entry("owner", 10),
        text_field("terms", 25, ["order"]),
        text_entry("essay", 40),
      ],
      "po,carrier,topic,note,owner,terms,essay\n1,invoice,paid,PO-7,,,hello,Ada,,\n"
        + "2,order,open,,DHL,,,,net 30,\n3,ticket,open,,,late,,Ben,,\n",
      [
        published_text("po", 10, "T1", `{"invoice": ["open", "paid"]}`),
        published_text("carrier", 20, "T2", `{"order": ["open"]}`),
        published_text("topic", 30, "T3", `{"ticket": ["open"]}`),
      ],
    )

    before = client_files()
    expect run_command("layout fields records out --split --dry-run") == CommandResult {
      exit_code: 1,
      stdout: """
        T1 text(10): po, owner [order/open] (new)
        T2 text(20): carrier, owner [invoice/open, invoice/paid, ticket/open] (new)
        T3 text(30): topic, terms (new)

        Left out: note, text(25)
          Published fields, which can't move, are in every column that can carry it.
          T3: meets topic on ticket/open; meets terms on order/open
          Not split: no column is free on order/open, ticket/open.

        Left out: essay, text(40)
          No spare column can carry it. The widest that takes its type is T3, text(30).

        Placed 5 of 7 fields, and the old reader read every value back. Nothing was written.

        """,
    }

    expect client_files() == before
  })
}

test "a map that gives a field two columns on one pair is refused" with scenarios {
  with_tool(() => {
    write_client(
      [10, 20],
      [text_field("po", 10, ["invoice", "order"])],
      "po\n1,invoice,open,PO-7\n",
      [
        published_text("po", 10, "T1", `{"invoice": ["open", "paid"]}`),
        published_text("po", 10, "T2", `{"order": ["open"]}, "reserved": {"invoice": ["paid"]}`),
      ],
    )

    expect_refused(
      "layout fields records out" + each("", " --split"),
      "map.json: field po: it's in both T1 and T2 on invoice/paid",
    )
  })
}

// A client who has published po_number, queue and approver, and now gives po_number this
// definition.
fn write_renaming_client(definition: Str) {
  write_client(
    [10, 20],
    [text_field("queue", 10, ["ticket"]), text_field("approver", 10, ["invoice"]), definition],
    "queue,approver,purchase_order\n1,invoice,open,,Ada,PO-7\n2,order,open,,,\n"
      + "3,ticket,open,sales,,\n",
    [
      published_text("po_number", 10, "T1", `{"invoice": ["open", "paid"], "order": ["open"]}`),
      published_text("queue", 10, "T1", `{"ticket": ["open"]}`),
      published_text("approver", 10, "T2", `{"invoice": ["open", "paid"]}`),
    ],
  )
}

const purchase_order = `{"name": "purchase_order", "was": "po_number", "type": "text", `
  + `"width": 10, "kinds": ["invoice", "order"]}`

test "a renamed field keeps its column, and is read under its new name" with scenarios {
  with_tool(() => {
    write_renaming_client(purchase_order)
    before = client_files()
    description = "T1 text(10): purchase_order (was po_number), queue\nT2 text(20): approver"
    expect run_command("layout fields records out --dry-run") == CommandResult {
      stdout: "{description}\n\nPlaced 3 of 3 fields, and the old reader read every value back. "
        + "Nothing was written.\n",
    }

    expect client_files() == before
    write_file("old", "id,kind,status,queue,approver,po_number\n1,invoice,open,,Ada,PO-7\n")
    expect_refused("layout fields old out", "old: the column po_number isn't one of the fields")

    expect_placed(description, "3 of 3 fields")
    expect read_by_client() == "1 approver=Ada purchase_order=PO-7 2 purchase_order= 3 queue=sales"

    // Afterwards, `was` makes no difference.
    after = client_files()
    edit_file("fields", `"was": "po_number", `, each(`"was": "po_number", `, ""))
    expect_placed("T1 text(10): purchase_order, queue\nT2 text(20): approver", "3 of 3 fields")
    expect client_files() == after
  })
}

test "a split field that's renamed keeps its columns and what it reserves" with scenarios {
  with_tool(() => {
    write_client(
      [10, 20],
      [
        text_field("po", 10, ["invoice", "order"]),
        text_field("carrier", 10, ["order", "ticket"]),
        text_entry("buyer", 10, `, "was": "owner", "kinds": ["invoice"]`),
        text_field("queue", 10, ["ticket"]),
      ],
      "po,carrier,buyer,queue\n1,invoice,paid,PO-7,,Ada,\n2,ticket,open,,UPS,,sales\n",
      [
        published_text("po", 10, "T1", `{"invoice": ["open", "paid"], "order": ["open"]}`),
        published_text("carrier", 10, "T2", `{"order": ["open"], "ticket": ["open"]}`),
        published_text("owner", 10, "T1", `{"ticket": ["open"]}`),
        published_text("owner", 10, "T2", `{"invoice": ["open", "paid"]}`),
      ],
    )

    expect_placed(
      """
        T1 text(10): po, buyer (reserved)
        T2 text(20): carrier, buyer [invoice/open, invoice/paid] (was owner)

        Left out: queue, text(10)
          Published fields, which can't move, are in every column that can carry it.
          T1: older maps have buyer there on ticket/open
          T2: meets carrier on ticket/open
        """,
      "3 of 4 fields",
      exit_code: 1,
    )
  })
}

test "a renamed field is just new in a column that it gains" with scenarios {
  with_tool(() => {
    write_renaming_client(purchase_order.replace(`"order"]`, `"order", "ticket"]`))
    write_file(
      "records",
      "id,kind,status,queue,approver,purchase_order\n1,invoice,open,,Ada,PO-7\n"
        + "3,ticket,open,sales,,PO-9\n",
    )

    expect_placed(
      """
        T1 text(10): purchase_order [invoice/open, invoice/paid, order/open] (was po_number), queue
        T2 text(20): approver, purchase_order [ticket/open] (new)
        """,
      "3 of 3 fields",
      options: "--split",
    )
  })
}

test "a rename that's bad, or can't be made, is refused under the new name" with scenarios {
  (from, to, message) = each(
    (
      "10",
      "15",
      "a published field can't keep its position: field purchase_order is text(15), which doesn't "
        + "fit its column T1, text(10)",
    ),
    (`"po_number"`, `["po_number"]`, `fields: field purchase_order: "was" must be one name`),
    (
      "po_number",
      "queue",
      `fields: field purchase_order: "was" can't be queue, which is another field in this file`,
    ),
  )

  with_tool(() => {
    write_renaming_client(purchase_order.replace(from, to))
    expect_refused("layout fields records out" + each("", " --dry-run"), message)
  })
}

test "the file that renames a field serves a new client too" with scenarios {
  with_tool(() => {
    write_client(
      [10, 20],
      [purchase_order, text_field("approver", 20, ["invoice"])],
      "purchase_order,approver\n1,invoice,open,PO-7,Ada\n",
    )

    expect_placed(
      "T1 text(10): purchase_order (new)\nT2 text(20): approver (new)",
      "2 of 2 fields",
      options: "--new-client",
    )

    expect read_file("out/map.json") is some(saved) and not saved.contains("po_number")
  })
}

test "an old name is refused to a new field, until it's deleted from the map" with scenarios {
  with_tool(() => {
    write_renaming_client(purchase_order)
    expect run_command("layout fields records out").exit_code == 0
    write_client(
      [10, 20],
      [text_field("purchase_order", 10, ["invoice"]), text_field("po_number", 10, ["order"])],
      "purchase_order,po_number\n",
    )

    expect_refused(
      "layout fields records out",
      "field po_number: that name is taken, since older maps use it for purchase_order",
    )

    edit_file("out/map.json", `"po_number"`, "")
    expect_placed(
      "T1 text(10): purchase_order, queue (removed)\n"
        + "T2 text(20): approver (removed), po_number (new)",
      "2 of 2 fields",
    )
  })
}

// Writes the inputs of a client whose only field is for invoices.
fn write_only_field(name: Str, was: Str, published_fields: [Text] = []) {
  write_client(
    [10, 20],
    [text_entry(name, 10, ", \"was\": \"{was}\", \"kinds\": [\"invoice\"]")],
    "{name}\n1,invoice,open,PO-7\n2,invoice,paid,\n3,order,open,\n",
    published_fields,
  )
}

test "a was that's left over from an earlier rename is refused, and can be corrected"
    with scenarios {
  with_tool(() => {
    applies = `{"invoice": ["open", "paid"]}, "formerly": ["po_number"]`
    write_only_field("order_ref", "po_number", [
      published_text("purchase_order", 10, "T1", applies),
    ])
    expect_refused(
      "layout fields records out" + each("", " --dry-run"),
      "field order_ref: it can't be renamed from po_number, since that's a former name of "
        + "purchase_order",
    )

    write_only_field("order_ref", "purchase_order")
    expect_placed(
      "T1 text(10): order_ref (was purchase_order)\nT2 text(20): unused",
      "1 of 1 field",
    )

    // Now it's one of the field's own former names.
    after = client_files()
    write_only_field("order_ref", "po_number")
    expect_placed("T1 text(10): order_ref\nT2 text(20): unused", "1 of 1 field")
    expect client_files() == after
  })
}

test "a was that names another field in the file is refused, even for a new client" with scenarios {
  with_tool(() => {
    write_client(
      [10, 20],
      [
        text_field("po_number", 10, ["invoice"]),
        text_entry("approver", 10, `, "was": "po_number", "kinds": ["invoice"]`),
      ],
      "po_number,approver\n1,invoice,open,PO-7,Ada\n2,order,open,,\n",
    )

    expect_refused(
      "layout fields records out --new-client" + each("", " --dry-run"),
      `fields: field approver: "was" can't be po_number, which is another field in this file`,
    )

    expect not as_root(() => io.exists("out"))
  })
}

test "an old writer's field named status is renamed, and keeps its column" with scenarios {
  with_tool(() => {
    write_client(
      [10, 20],
      [
        text_entry("approval", 10, `, "was": "status", "kinds": ["invoice"]`),
        text_entry("queue", 10, `, "was": "kind", "kinds": ["ticket"]`),
      ],
      "approval,queue\n1,invoice,open,held,\n2,invoice,paid,,\n3,ticket,open,,sales\n",
      [published_text("status", 10, "T2", `{"invoice": ["open", "paid"]}`)],
    )

    // The second of these runs loads the map that the first saved.
    for (new, was) in [(" (new)", " (was status)"), ("", "")] {
      expect_placed("T1 text(10): queue{new}\nT2 text(20): approval{was}", "2 of 2 fields")
      expect read_file("out/export.tsv")
        == "id\tkind\tstatus\tT1\tT2\n1\tinvoice\topen\t\\N\theld\n2\tinvoice\tpaid\t\\N\t\n"
          + "3\tticket\topen\tsales\t\\N\n"
    }
  })
}

table Run | arguments: Str {
  first   | "layout fields records out --new-client"
  second  | "layout fields2 records2 out --new-client"
  dry_run | "layout fields2 records2 out --new-client --dry-run"
}

test "two runs at once act as if one ran after the other" with scenarios {
  (one, other) = (each(Run.all), each(Run.all))
  with_tool(() => check_concurrent(one.arguments, other.arguments))
}

// What someone does during a run on the folder `current`. That's out, or a link to it, and beta is
// another client's.
table Meddling   | message: Str {
  relink         | "current is no longer the folder that the run began with"
  replace_folder | "current is no longer the folder that the run began with"
  move_folder    | "current is no longer the folder that the run began with"
  put_back_map   | "map.json has changed since it was read"
  edit_map       | "map.json has changed since it was read"
  remove_map     | "map.json has gone since it was read"
}

// Publishes two clients whose maps are identical, and keeps a backup that's a different map.
fn publish_two_clients(meddling: Meddling) {
  publish_first()
  expect run_command("layout fields records beta --new-client").exit_code == 0
  write_file(
    "backup",
    (read_file("out/map.json") else panic("it was written")).replace("po", "ref"),
  )
  as_root(() => if meddling is :relink {
    file_details.make_symlink("out", "current")
  } else {
    io.rename("out", "current")
  })
}

fn meddle(meddling: Meddling) {
  as_root(() => match meddling {
    :relink => {
      io.remove("current")
      file_details.make_symlink("beta", "current")
    }
    :replace_folder => {
      io.rename("current", "out")
      io.rename("beta", "current")
    }
    :move_folder => io.rename("current", "out")
    :put_back_map => io.rename("backup", "current/map.json")
    :remove_map => io.remove("current/map.json")
    :edit_map => io.open_to_write("current/map.json").add("\n")
  })
}

// Makes a change at the run's first step after reading its export back, and expects the run to stop
// and write nothing. `prepare` returns the command line.
fn expect_stopped(prepare: fn() -> Text, change: concurrent fn(), message: Str) {
  var step = 0, is_found = false
  while not is_found {
    step += 1
    with_tool(() => {
      (command, checks) = (prepare(), OldReader.open.calls.size)
      (ran, changed) = sim.pause_at_file_operation(
        step,
        1m,
        () => run_command(command),
        _ => {
          if OldReader.open.calls.size == checks { return none }
          change()
          some(all_files())
        },
      )

      files = (changed else panic("the run never read its export back")) else return
      expect ran == stopped_by(message) and all_files() == files
      is_found = true
    })
  }
}

fn stopped_by(message: Str) -> CommandResult {
  CommandResult { exit_code: 3, stderr: "spare-columns: nothing was written, since {message}\n" }
}

test "if the folder or its map changes during a run, the run says so and writes nothing"
    with scenarios {
  meddling = each(Meddling.all)
  expect_stopped(() => begin(:published, meddling), () => meddle(meddling), meddling.message)
}

type Beginning = published | set_aside | behind_links | new_client

// Leaves the folder `current` as the run finds it, and returns the run's command line.
fn begin(beginning: Beginning, meddling: Meddling) -> Text {
  publish_two_clients(meddling)
  as_root(() => match beginning {
    :published => {}
    :set_aside => io.rename("current/export.tsv", "current/.export.tsv.set-aside")
    :behind_links => {
      io.make_folders("current/safe")
      for name in ["map.json", "export.tsv"] {
        io.rename("current/{name}", "current/safe/{name}")
        file_details.make_symlink_below(io.Folder.open_to_edit("current"), name, "safe/{name}")
      }
    }
    :new_client => for name in ["map.json", "export.tsv"] { io.remove("current/{name}") }
  })

  second_release(:added_column).replace(" out", " current --new-client")
}

data Ending { exit_code: Int, stderr: Text, files: Map<Text, List<u8>> }

// Plays a scene on a machine of its own. `play` is given the run's command line.
fn ending_of(beginning: Beginning, meddling: Meddling, play: fn(Str) -> CommandResult) -> Ending {
  var ending: Ending? = none
  with_tool(() => {
    ran = play(begin(beginning, meddling))
    ending = Ending { exit_code: ran.exit_code, stderr: ran.stderr, files: all_files() }
  })

  ending else panic("the scene was played")
}

// A change that the run meets as it starts, or one that comes once it's saving, has to end as if it
// came before the run or after it. Any in between has to stop the run.
test "at whichever step the folder or its map changes, no map is lost and no records stray"
    with scenarios {
  set_time_limit(120s)
  (beginning, meddling) = (each(Beginning.all), each(Meddling.all))
  if beginning is :new_client and meddling is :edit_map | :remove_map { return }
  message = if beginning is :new_client {
    meddling.message.replace("changed since it was read", "appeared")
  } else {
    meddling.message
  }

  before = ending_of(beginning, meddling, command => {
    meddle(meddling)
    run_command(command)
  })

  stopped = ending_of(beginning, meddling, _ => {
    meddle(meddling)
    stopped_by(message)
  })

  after = ending_of(beginning, meddling, command => {
    ran = run_command(command)
    meddle(meddling)
    ran
  })

  var endings = List<Ending>(), is_over = false
  while not is_over {
    ending = ending_of(beginning, meddling, command => {
      (ran, meddled) = sim.pause_at_file_operation(
        endings.size + 1,
        1m,
        () => run_command(command),
        _ => meddle(meddling),
      )
      is_over = meddled is none
      if is_over { meddle(meddling) }
      ran
    })

    endings.push(ending)
  }

  // The run holds its folder from its first step, but a map counts only once it has been read.
  is_of_map = meddling is :put_back_map | :edit_map | :remove_map
  first = endings.find(stopped) else panic("the run never stopped")
  last = endings.find_last_where(ending => ending == stopped) else panic("it stopped once")
  expect endings[..first].all(ending => ending == before) and (is_of_map or first == 1)
  expect endings[first..=last].all(ending => ending == stopped)

  // README.md gives this moment, from the run's last look at the map to replacing it.
  unnoticed = if is_of_map { 6 } else { 0 }
  expect endings[last + 1 + unnoticed..].all(ending => ending == after)
}

test "an export that appears during a new client's run is left alone" with scenarios {
  name = each("export.tsv", ".export.tsv.set-aside")
  expect_stopped(
    () => "layout fields records out --new-client",
    () => write_file("out/{name}", "sent"),
    "{name} has appeared",
  )
}

test "nothing is written if the old reader can't read it" with scenarios {
  with_tool(() => {
    OldReader.next.answer_next(none)
    expect run_command("layout fields records out --new-client") == CommandResult {
      exit_code: 3,
      stderr: "spare-columns: nothing was written, since the old reader disagrees: "
        + "record 1 is missing\n",
    }

    expect read_file("out/map.json") is none and read_file("out/export.tsv") is none
  })
}

test "a power cut or a disk error never leaves the export ahead of its map"
    with Fs, Disk, FileInfo, FileControl = FakeDisk.new() {
  opened = io.Folder.open_or_create("out")
  lock = opened.lock()
  folder = ClientFolder { path: "out", opened, lock }
  save(folder, none, "old map", "old export", true)
  change = each(0..16)
  if each(true, false) { Disk.power_loss_after = change } else { Fs.failing_changes = [change] }
  is_saved = {
    save(folder, copy "old map".bytes, "new map", "new export", true)
    true
  } catch _ {
    false
  }

  Disk.restart(each(0..10))

  found = "{io.read_text("out/map.json")}, {io.read_text("out/export.tsv")}"
  expect found is "old map, old export" | "new map, old export" | "new map, new export"
  if is_saved { expect found == "new map, new export" }
}

test "whatever stops a run, the old reader reads what's left, and a rerun mends it" with scenarios {
  change = each(LayoutChange.all)
  with_tool(() => {
    publish_first()
    (first_map, command) = (read_file("out/map.json"), second_release(change))
    ran = simulate(() => run_command(command))

    has_new_map = read_file("out/map.json") != first_map
    match read_by_client() {
      some("1 po=A7 2 queue=") => expect change.keeps_export or not has_new_map
      some("3 po=B") => expect has_new_map
      some(other) => panic("the client read {other}")
      none => expect not change.keeps_export
    }

    if ran.exit_code == 0 { expect read_by_client() == "3 po=B" }
    expect run_command(command).exit_code == 0 and read_by_client() == "3 po=B"
  })
}

test "a disk with no room for the export leaves both files as they were" with scenarios {
  with_tool(() => {
    publish_first()
    (before, command) = (client_files(), second_release(each(LayoutChange.all)))
    write_file("records", "id,kind,status,po,queue\n" + "3,order,paid,B,\n".repeat(2000))
    main_host().edit_disk(disk => { disk.free_bytes = 10_000 })
    expect run_command(command).exit_code == 3 and client_files() == before
  })
}

test "an export that's replaced keeps its permissions, and a link to it still works"
    with scenarios {
  with_tool(() => {
    publish_first()
    main_host().run_function(() => {
      io.rename("out/export.tsv", "out/private.tsv")
      file_details.chmod("out/private.tsv", 0o600)
      file_details.make_symlink("private.tsv", "out/export.tsv")
    })

    expect run_command(second_release(each(LayoutChange.all))).exit_code == 0
    main_host().run_function(() => {
      expect file_details.link_target("out/export.tsv") == "private.tsv".bytes
      expect io.read_text("out/export.tsv").contains("\n3\torder\tpaid\tB")
      expect file_details.metadata("out/private.tsv", true) is some(details)
        and (details.mode & 0o777) == 0o600
    })
  })
}

test "a private export is still private after a run that's killed and run again" with scenarios {
  with_tool(() => {
    publish_first()
    set_mode("out/export.tsv", 0o600)
    command = second_release(:added_column)
    _ = simulate(only: [:crash], () => run_command(command))
    expect run_command(command).exit_code == 0 and export_mode() == 0o600
  })
}

type Fault = kill | power_cut | disk_error

// A run that's stopped after this many changes to the disk. A whole one makes fewer than 30.
type Changes = Int where 0 <= it <= 30
data Stop { fault: Fault, after: Changes, adds_column: Bool, seed: u8 }

fn run_until(stop: Stop) -> CommandResult {
  main_host().edit_disk(disk => match stop.fault {
    :kill => disk.snapshot_at = stop.after
    :power_cut => disk.power_loss_after = stop.after
    :disk_error => disk.failing_changes = [stop.after]
  })

  ran = run_command("layout fields records out")
  main_host().edit_disk(disk => {
    match stop.fault {
      :kill => disk = disk.at_snapshot()
      :power_cut => disk.restart(stop.seed)
      :disk_error => {}
    }

    (disk.snapshot_at, disk.power_loss_after, disk.failing_changes) = (-1, -1, [])
  })

  ran
}

fn expect_stops_change_nothing(home: Home, mode: Mode, stops: [Stop]) {
  var columns: List<Text> = ["T0"]
  wanted = [ModelField { name: "po", kinds: ["a"], statuses: ["open"] }]
  write_release(columns, wanted)
  expect run_command("layout fields records out --new-client").exit_code == 0
  (default_mode, reading) = (export_mode(), read_by_client())
  move_export(home, mode)
  before = survey()

  for stop in stops {
    if stop.adds_column { columns.push("T{columns.size}") }
    write_release(columns, wanted)
    ran = run_until(stop)

    // An error in setting a new file's mode doesn't stop a run. std warns, and leaves that file to
    // its owner alone, who puts it right here.
    if stop.fault is :disk_error and ran.exit_code == 0 {
      expect export_mode() == mode or export_mode() == (mode & 0o700)
      set_mode(home.file, mode)
      set_mode("out/map.json", default_mode else panic("there was an export"))
    }

    if read_by_client(home.file) is some(left) { expect left == reading and export_mode() == mode }

    // After a power cut, an unfinished file may not have been given all of its mode yet.
    for item in survey() {
      if item.has_records {
        expect (item.mode & ~mode) == 0 and item.name.starts_with(home.prefix)
      }
    }
  }

  expect run_command("layout fields records out").exit_code == 0
  expect survey() == before and read_by_client(home.file) == reading

  // Nothing is remembered once a run is complete.
  main_host().run_function(() => io.rename(home.file, "sent.tsv"))
  expect run_command("layout fields records out").exit_code == 0 and export_mode() == default_mode
}

test "however many runs are stopped, the same people can read the records" (
  home: Home,
  mode: Mode,
  stops: [Stop; 4],
) with scenarios {
  with_tool(() => expect_stops_change_nothing(home, mode, stops))
}

// Generated stops seldom meet the few steps at which one leaves something for the next to spoil.
test "a run that's killed and one that then loses power lose no permissions" with scenarios {
  first = Stop { fault: :kill, after: each(8..=18), adds_column: true, seed: 0 }
  second = Stop { fault: :power_cut, after: each(0..=12), adds_column: false, seed: each(1, 2, 3) }
  with_tool(() => expect_stops_change_nothing(:in_own_folder, 0o640, [first, second]))
}

test "an export is written through a link to a folder that can't be listed" with scenarios {
  with_tool(() => {
    publish_first()
    move_export(:in_own_folder, 0o640)
    set_mode("out/safe", 0o300)
    ran = run_command(second_release(each(LayoutChange.all)))
    expect ran.stderr == "" and ran.exit_code == 0
    expect read_by_client("out/safe/export.tsv") == "3 po=B"
  })
}

test "an absolute link to a missing file in the folder is written through" with scenarios {
  (folder, spelling) = (each("out", "alias"), each("out", "alias", "out/../out"))
  with_tool(() => {
    publish_first()
    main_host().run_function(() => {
      io.remove("out/export.tsv")
      file_details.make_symlink("out", "alias")
      target = system.any_path("{io.real_path(".")}/{spelling}/linked.tsv")
      file_details.make_symlink(target, "out/export.tsv")
    })

    ran = run_command(second_release(each(LayoutChange.all)).replace(" out", " {folder}"))
    expect ran.stderr == "" and ran.exit_code == 0
    expect read_by_client("out/linked.tsv") == "3 po=B"
  })
}

test "a column can be added through a link that goes up and back" with scenarios {
  with_tool(() => {
    publish_first()
    main_host().run_function(() => {
      io.rename("out/export.tsv", "out/real.tsv")
      file_details.make_symlink("../out/real.tsv", "out/export.tsv")
    })

    ran = run_command(second_release(:added_column))
    expect ran.stderr == "" and ran.exit_code == 0
    expect read_by_client("out/real.tsv") == "3 po=B"
  })
}

test "nothing is written through a link that ends in a slash" with scenarios {
  with_tool(() => {
    publish_first()
    main_host().run_function(() => {
      io.rename("out/export.tsv", "out/.export.tsv.set-aside")
      file_details.make_symlink("real.tsv/", "out/export.tsv")
    })

    before = survey()
    expect run_command(second_release(:added_column)).exit_code == 3 and survey() == before
  })
}

// The steps that a relative link can take from each folder. Some of them are links too.
table Step   | from: Str  | spelling: Str | to: Str    | link_target: Str {
  up         | "out"      | ".."          | "."        | ""
  down       | "out"      | "safe"        | "out/safe" | ""
  round      | "out"      | "round"       | "out/safe" | "../out/safe"
  away       | "out"      | "away"        | "out2"     | "../out2"
  from_below | "out/safe" | ".."          | "out"      | ""
  enter      | "."        | "out"         | "out"      | ""
  alias      | "."        | "alias"       | "out"      | "out"
  next_door  | "."        | "out2"        | "out2"     | ""
  from_there | "out2"     | ".."          | "."        | ""
  back       | "out2"     | "back"        | "out"      | "../out"
}

// Walks from the client's folder, and returns the way as a link spells it, and where it ends.
fn walk(turns: [u8]) -> (Text, Text) {
  var way = "", here = "out"
  for turn in turns {
    steps = Step.all.filter(step => step.from == here)
    step = steps[Int(turn) % steps.size]
    (way, here) = ("{way}{step.spelling}/", step.to)
  }

  (way, here)
}

// Which of the client's files is a link, and what that file is called where the link ends, if it
// isn't missing.
table Linked     | link: Str    | kept_as: Str? {
  export         | "export.tsv" | "real"
  set_aside      | "export.tsv" | ".export.tsv.set-aside"
  missing_export | "export.tsv" | none
  map            | "map.json"   | "real"
}

type Turns = List<u8> where it.size <= 6

test "however a relative link is spelled, it works just if it ends in the folder" (
  turns: Turns,
  linked: Linked,
  is_by_second_link: Bool,
  change: LayoutChange,
) with scenarios {
  (way, end) = walk(turns)
  with_tool(() => {
    publish_first()
    set_mode("out/{linked.link}", 0o600)
    main_host().run_function(() => {
      io.make_folders("out/safe")
      io.make_folders("out2")
      for step in Step.all.filter(step => step.link_target != "") {
        at = system.any_path("{step.from}/{step.spelling}")
        file_details.make_symlink(system.any_path(step.link_target), at)
      }

      link: Path = "out/{linked.link}"
      if linked.kept_as is some(name) { io.rename(link, system.any_path("{end}/{name}")) }
      io.remove(link)
      if is_by_second_link { file_details.make_symlink("second", link) }
      at: Path = if is_by_second_link { "out/second" } else { link }
      file_details.make_symlink(system.any_path("{way}real"), system.any_path(at.display()))
    })

    (before, real) = (survey(), read_file("{end}/real"))
    ran = run_command(second_release(change))
    if end is "." | "out2" {
      expect ran.exit_code == 2 and survey() == before and read_file("{end}/real") == real
      return
    }

    expect ran.stderr == "" and ran.exit_code == 0
    expect read_file("{end}/real") != real and read_file("{end}/.export.tsv.set-aside") is none
    expect survey().any(item => item.name == linked.link and item.is_link)
    main_host().run_function(() => {
      expect Reader.open(io.read_text("out/map.json"), io.read_text("out/export.tsv")).next()?.id
        == "3"
      mode = file_details.metadata(system.any_path("{end}/real"), false)?.mode
      expect (mode == 0o600) == (linked.kept_as is not none)
    })
  })
}

test "whatever a stopped run leaves, a folder that then loses its map isn't started afresh" (
  home: Home,
  stop: Stop,
) with scenarios {
  with_tool(() => {
    publish_first()
    move_export(home, 0o640)
    command = second_release(if stop.adds_column { :added_column } else { :unchanged })
    _ = run_until(stop)
    scenarios.remove_file("out/map.json")
    (before, aside) = (survey(), "{home.prefix}.export.tsv.set-aside")
    for options in ["", " --dry-run", " --new-client", " --new-client --dry-run"] {
      ran = run_command(command + options)
      expect ran.exit_code == 2 and ran.stderr.contains("Put back the map") and survey() == before
      expect ran.stderr.contains(lost_map_of_aside(aside)) == before.any(item => item.name == aside)
    }
  })
}

test "a new client doesn't get the permissions that a stopped run left" with scenarios {
  after = each(0..=20)
  with_tool(() => {
    publish_first()
    default_mode = export_mode()
    set_mode("out/export.tsv", 0o666)
    command = second_release(:added_column)
    _ = run_until(Stop { fault: :kill, after, adds_column: true, seed: 0 })
    main_host().run_function(
      () => for name in ["map.json", "export.tsv", ".export.tsv.set-aside"] {
        io.remove("out/{name}")
      }
    )
    expect run_command("{command} --new-client").exit_code == 0 and export_mode() == default_mode
    expect survey().map(item => item.name) == ["export.tsv", "map.json"]
  })
}

test "a mode that's set after a stopped run is the one that's kept" with scenarios {
  (first, second) = (each(10..=20), each(5..=15))
  with_tool(() => {
    publish_first()
    command = second_release(:added_column)
    _ = run_until(Stop { fault: :kill, after: first, adds_column: true, seed: 0 })
    if export_mode() is none { return }
    set_mode("out/export.tsv", 0o600)
    write_file(
      "layout",
      vendor_json.replace(
        "10}",
        `10}, {"name": "D1", "type": "date"}, {"name": "F1", "type": "flag"}`,
      ),
    )
    _ = run_until(Stop { fault: :kill, after: second, adds_column: true, seed: 0 })
    expect run_command(command).exit_code == 0 and export_mode() == 0o600
  })
}

test "a file that can't be written exits with 3, and is named" with scenarios {
  with_tool(() => {
    publish_first()
    (before, command) = (client_files(), second_release(each(LayoutChange.all)))
    path = each("out/map.json", "out/export.tsv")
    main_host().run_function(() => file_details.chmod(system.any_path(path), 0o400))
    expect run_command(command)
      == CommandResult { exit_code: 3, stderr: "spare-columns: {path}: access is denied\n" }
    expect client_files() == before
  })
}

test "a folder that can't be made exits with 3" with scenarios {
  with_tool(() => {
    main_host().run_function(() => file_details.chmod(".", 0o500))
    expect run_command("layout fields records out --new-client")
      == CommandResult { exit_code: 3, stderr: "spare-columns: out: access is denied\n" }
  })
}

test "a report that's lost exits with 3" with scenarios {
  with_tool(() => {
    tool = start_command("layout fields records out --new-client", has_piped_output: true)
    tool.close_output()
    expect tool.wait_for_exit(1m) == 3 and read_file("out/export.tsv") == first_export
  })
}

test "a command line that's wrong exits with 2" with scenarios {
  with_tool(() => {
    ran = run_command("layout fields records" + each("", " out --new-client --effort 0", " out -x"))
    expect ran.exit_code == 2 and client_files() == (none, none)
  })
}

data ModelPlace { column: Int, held: Set<Text> }

fn is_taken(places: Map<Text, ModelPlace>, name: Str, place: ModelPlace) -> Bool {
  places.any(
    (other, its) => other != name and its.column == place.column and its.held.has_any(place.held)
  )
}

fn column_in(export: Str, name: Str) -> Int? {
  for line in export.lines() {
    if line.split('\t').list().find(name) is some(at) { return at - 3 }
  }

  none
}

fn model_export(columns: [Text], wanted: [ModelField], places: Map<Text, ModelPlace>) -> Text {
  model_table(columns, "\t", (pair, id) => List.filled_by(columns.size, at => {
    values = wanted.filter_map(field => {
      if places.get(field.name)?.column == at { field.value(pair, id) } else { none }
    })

    if values.is_empty() { `\N` } else { values.join(" and ") }
  }))
}

test "over many releases, the command agrees with a model of what's published" (seed: u64)
    with scenarios {
  var rng = random.new(seed), columns: List<Text> = ["T0", "T1"]
  var last_wanted = List<ModelField>(), last_places = Map<Text, ModelPlace>()
  with_tool(
    () => for _ in 0..8 {
      wanted = revised(edit rng, last_wanted)
      if rng.below(6) == 0 { columns.push("T{columns.size}") }
      write_release(columns, wanted)
      before = client_files()
      ran = run_command("layout fields records out --new-client")

      // A published field holds its column wherever it has ever applied.
      var places = copy last_places
      for field in wanted {
        if edit places.get(field.name) is some(place) { place.held.add_all(field.applies()) }
      }

      if places.any((name, place) => is_taken(places, name, place)) {
        expect ran.exit_code == 2 and client_files() == before
        continue
      }

      export = read_file("out/export.tsv") else panic("the run was refused: {ran.stderr}")
      for field in wanted {
        if not places.has(field.name) and column_in(export, field.name) is some(column) {
          places[field.name] = ModelPlace { column, held: field.applies() }
        }
      }

      expect export == model_export(columns, wanted, places)
      expect not places.any((name, place) => is_taken(places, name, place))
      expect ran.exit_code == if wanted.all(field => places.has(field.name)) { 0 } else { 1 }
      for field in wanted {
        expect ran.stdout.contains("Left out: {field.name},") != places.has(field.name)
        expect places.has(field.name) or every column in 0..columns.size {
          is_taken(places, field.name, ModelPlace { column, held: field.applies() })
        }
      }

      (last_wanted, last_places) = (wanted, places)
    }
  )
}

// Changes the field's name in the inputs that `write_release` wrote, and nothing else.
fn rename_in_release(was: Str, name: Str) {
  edit_file("fields", "\"name\": \"{was}\"", "\"name\": \"{name}\", \"was\": \"{was}\"")
  (header, rows) = (read_file("records") else panic("it was written")).cut('\n')
  write_file("records", "{header.replace(was, name)}\n{rows else ""}")
}

test "renaming fields leaves the export the same, and doing it again changes neither file" (
  seed: u64,
  may_split: Bool,
) with scenarios {
  var rng = random.new(seed), wanted = List<ModelField>()
  command = "layout fields records out --new-client" + if may_split { " --split" } else { "" }
  with_tool(() => {
    // These releases leave fields that are removed, narrowed, split or left out.
    var exit_code = 0
    for _ in 0..6 {
      next = revised(edit rng, wanted)
      write_release(["T0", "T1"], next)
      ran = run_command(command)
      if ran.exit_code != 2 { (wanted, exit_code) = (next, ran.exit_code) }
    }

    write_release(["T0", "T1"], wanted)
    for at, field in wanted {
      if at == 0 or rng.below(2) == 0 { rename_in_release(field.name, "new{at}") }
    }

    export = read_file("out/export.tsv")
    expect run_command(command).exit_code == exit_code and read_file("out/export.tsv") == export
    after = client_files()
    again = run_command(command)
    expect again.exit_code == exit_code and not again.stdout.contains("(was ")
    expect client_files() == after
  })
}

test "whatever stops a rename, the export has one name or the other, and a rerun ends it"
    with scenarios {
  with_tool(() => {
    publish_first()
    rename_in_release("po", "ref")
    ran = simulate(() => run_command("layout fields records out"))
    expect read_by_client() == "1 ref=A7 2 queue="
      or (ran.exit_code != 0 and read_by_client() == "1 po=A7 2 queue=")
    expect run_command("layout fields records out").exit_code == 0
    expect read_by_client() == "1 ref=A7 2 queue=" and read_file("out/export.tsv") == first_export
  })
}

test "if the report suggests a larger --effort, it's not too late for one" (seed: u64)
    with scenarios {
  var rng = random.new(seed), wanted = List<ModelField>()
  command = "layout fields records out --new-client"
  with_tool(
    () => for _ in 0..2 {
      for _ in 0..4 { wanted = revised(edit rng, wanted) }
      write_release(["T0", "T1", "T2"], wanted)
      at_best = run_command("{command} --dry-run")
      for option in [" --dry-run", ""] {
        if run_command("{command} --effort 1{option}").stdout.contains("Try a larger --effort") {
          expect run_command("{command} --dry-run") == at_best
        }
      }
    }
  )
}
