// Which folders with no map count as a new client's.
import file_details
import io
import server/scenarios { main_host, read_file, run_command, write_file }
import ../main { with_tool }
import ./clients {
  Client, expect_placed, expect_refused, lost_map_of_aside, publish_first, published_entry,
  text_field,
}
import ./machine { survey }

test "a folder with no map needs --new-client" with scenarios {
  with_tool(
    () => expect_refused(
      "layout fields records out" + each("", " --dry-run"),
      "there's no map.json in the folder. For a new client, add --new-client",
    )
  )
}

const lost_map = "the folder has an export.tsv but no map.json. Put back the map that it was "
  + "written with, or its published fields could move"

test "a folder that has lost its map isn't taken for a new client's" with scenarios {
  with_tool(() => {
    publish_first()
    scenarios.remove_file("out/map.json")

    // Placed afresh, paid_on would take the column that po was published in.
    expect_refused(
      "layout fields2 records2 out" + each("", " --new-client") + each("", " --dry-run"),
      lost_map,
    )
  })
}

test "a folder that has only an export isn't taken for a new client's" with scenarios {
  with_tool(() => {
    Client {
      fields: [text_field("po", 10, ["invoice"])],
      records: "id,kind,status,po\n1,invoice,open,PO-7\n",
    }.write()

    write_file("out/export.tsv", "id\tkind\tstatus\tT1\tT2\n1\tinvoice\topen\t\\N\tPO-7\n")
    expect_refused("layout fields records out --new-client", lost_map)
  })
}

test "a folder whose export is set aside isn't taken for a new client's" with scenarios {
  with_tool(() => {
    // Placed afresh, these two would change columns.
    wanted = [text_field("po_number", 10, ["invoice"]), text_field("approver", 10, ["invoice"])]
    records = "id,kind,status,po_number,approver\n1,invoice,open,PO-7,Ada\n2,order,open,,\n"
    last_export = "id\tkind\tstatus\tT1\tT2\n1\tinvoice\topen\tAda\tPO-7\n"
    Client { fields: wanted, records }.write()
    write_file("out/.export.tsv.set-aside", last_export)
    expect_refused(
      "layout fields records out" + each(" --new-client", "") + each("", " --dry-run"),
      lost_map_of_aside(".export.tsv.set-aside"),
    )

    expect read_file("out/.export.tsv.set-aside") == last_export
    applies = `{"invoice": ["open", "paid"]}`
    Client {
      fields: wanted,
      records,
      published: [
        published_entry("approver", 10, "T1", applies),
        published_entry("po_number", 10, "T2", applies),
      ],
    }.write()

    expect_placed(
      "T1 text(10): approver\nT2 text(20): po_number",
      "2 of 2 fields",
      options: "--new-client",
    )

    expect survey().map(item => item.name) == ["export.tsv", "map.json"]
  })
}

test "a link to a map that's missing isn't taken for a new client's folder" with scenarios {
  with_tool(() => {
    main_host().run_function(() => {
      io.make_folders("out")
      file_details.make_symlink("gone.json", "out/map.json")
    })

    expect_refused(
      "layout fields records out --new-client",
      "map.json is a link to a file that's missing",
    )
  })
}

test "a damaged map isn't taken for a missing one" with scenarios {
  with_tool(() => {
    publish_first()
    write_file("out/map.json", "")
    ran = run_command("layout fields records out --new-client")
    expect ran.exit_code == 2 and ran.stderr.starts_with("spare-columns: map.json: ")
    expect read_file("out/map.json") == ""
  })
}
