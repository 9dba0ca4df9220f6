// Clients whose fields have to be split.
import server/scenarios { CommandResult, read_file, run_command, write_file }
import ../main { with_tool }
import ./clients {
  client_files, expect_placed, expect_refused, published_text, text_entry, text_field, write_client,
}

test "a published field that gains a kind is split, but only with --split" with scenarios {
  with_tool(() => {
    write_client(
      [10, 20],
      [
        text_field("topic", 15, ["ticket"]),
        text_field("po_number", 10, ["invoice", "order", "ticket"]),
        text_field("queue", 10, ["ticket"]),
      ],
      "topic,po_number,queue\n1,invoice,open,,PO-7,\n2,order,open,,PO-8,\n"
        + "3,ticket,open,late,PO-9,sales\n",
      [
        published_text("po_number", 10, "T1", `{"invoice": ["open", "paid"]}`),
        published_text("queue", 10, "T1", `{"ticket": ["open"]}`),
      ],
    )

    expect_refused(
      "layout fields records out",
      "a published field can't keep its position: fields po_number and queue are both in column "
        + "T1, and would meet on ticket/open",
    )

    expect_placed(
      """
        T1 text(10): po_number [invoice/open, invoice/paid, order/open], queue
        T2 text(20): po_number [ticket/open] (new)

        Left out: topic, text(15)
          Published fields, which can't move, are in every column that can carry it.
          T2: meets po_number on ticket/open
          Not split: no column is free on ticket/open.
        """,
      "2 of 3 fields",
      exit_code: 1,
      options: "--split",
    )

    expect read_file("out/export.tsv")
      == "id\tkind\tstatus\tT1\tT2\n1\tinvoice\topen\tPO-7\t\\N\n2\torder\topen\tPO-8\t\\N\n"
        + "3\tticket\topen\tsales\tPO-9\n"
  })
}

test "if the vendor adds a status that two fields of a column want, the later is split"
    with scenarios {
  with_tool(() => {
    kinds = `{"invoice": ["open", "paid"], "order": ["open"], "ticket": ["open", "paid"]}`
    spare = `"columns": [{"name": "T1", "type": "text", "width": 10},`
      + `{"name": "N1", "type": "number", "width": 8}, {"name": "N2", "type": "number", "width": 12}]`
    (fee, hours) = (
      `{"name": "fee", "type": "number", "width": 6, `,
      `{"name": "hours", "type": "number", "width": 4, `,
    )

    entries = fee
      + `"column": "N1", "applies": {"invoice": ["paid"]}}, `
      + hours
      + `"column": "N1", "applies": {"ticket": ["open"]}}`
    write_file("layout", "\{\"kinds\": {kinds}, {spare}}")
    write_file("fields", "[" + hours + `"kinds": ["ticket"]}, ` + fee + `"statuses": ["paid"]}]`)
    write_file("out/map.json", "\{{spare}, \"fields\": [{entries}]}")
    write_file(
      "records",
      "id,kind,status,hours,fee\n1,invoice,paid,,12.50\n2,ticket,open,1.5,\n3,ticket,paid,2,\n",
    )

    expect_placed(
      """
        T1 text(10): unused
        N1 number(8): fee [invoice/paid], hours
        N2 number(12): fee [ticket/paid] (new)
        """,
      "2 of 2 fields",
      options: "--split",
    )
  })
}

test "a new field is split, keeps its places when it's narrowed, and stays split" with scenarios {
  with_tool(() => {
    whole: List<Text> = [
      text_field("po", 10, ["invoice", "order"]),
      text_field("carrier", 10, ["order", "ticket"]),
    ]
    wanted = whole + [text_field("owner", 10, ["invoice", "ticket"])]
    rows = "po,carrier,owner\n1,invoice,open,PO-7,,Ada\n2,invoice,paid,PO-8,,\n"
      + "3,order,open,,DHL,\n4,ticket,open,,UPS,Ben\n"
    write_client([10, 20], wanted, rows)
    expect_placed(
      """
        T1 text(10): po (new), owner [ticket/open] (new)
        T2 text(20): carrier (new), owner [invoice/open, invoice/paid] (new)
        """,
      "3 of 3 fields",
      options: "--new-client --split",
    )

    first_files = client_files()
    write_client(
      [10, 20],
      whole + [text_field("owner", 10, ["invoice"]), text_field("queue", 10, ["ticket"])],
      "po,carrier,owner,queue\n1,invoice,open,PO-7,,Ada,\n4,ticket,open,,UPS,,sales\n",
    )

    expect_placed(
      """
        T1 text(10): po, owner (reserved)
        T2 text(20): carrier, owner [invoice/open, invoice/paid]

        Left out: queue, text(10)
          Published fields, which can't move, are in every column that can carry it.
          T1: older maps have owner there on ticket/open
          T2: meets carrier on ticket/open
          Not split: no column is free on ticket/open.
        """,
      "3 of 4 fields",
      exit_code: 1,
      options: "--split",
    )

    write_client([10, 20], wanted, rows)
    expect_placed(
      """
        T1 text(10): po, owner [ticket/open]
        T2 text(20): carrier, owner [invoice/open, invoice/paid]
        """,
      "3 of 3 fields",
    )

    expect client_files() == first_files
  })
}

test "a dry run shows whole fields placed first, and then the others split" with scenarios {
  with_tool(() => {
    write_client(
      [10, 20, 30],
      [
        text_field("po", 10, ["invoice"]),
        text_field("carrier", 20, ["order"]),
        text_field("topic", 30, ["ticket"]),
        text_entry("note", 25),
        text_entry("owner", 10),
        text_field("terms", 25, ["order"]),
        text_entry("essay", 40),
      ],
      "po,carrier,topic,note,owner,terms,essay\n1,invoice,paid,PO-7,,,hello,Ada,,\n"
        + "2,order,open,,DHL,,,,net 30,\n3,ticket,open,,,late,,Ben,,\n",
      [
        published_text("po", 10, "T1", `{"invoice": ["open", "paid"]}`),
        published_text("carrier", 20, "T2", `{"order": ["open"]}`),
        published_text("topic", 30, "T3", `{"ticket": ["open"]}`),
      ],
    )

    before = client_files()
    expect run_command("layout fields records out --split --dry-run") == CommandResult {
      exit_code: 1,
      stdout: """
        T1 text(10): po, owner [order/open] (new)
        T2 text(20): carrier, owner [invoice/open, invoice/paid, ticket/open] (new)
        T3 text(30): topic, terms (new)

        Left out: note, text(25)
          Published fields, which can't move, are in every column that can carry it.
          T3: meets topic on ticket/open; meets terms on order/open
          Not split: no column is free on order/open, ticket/open.

        Left out: essay, text(40)
          No spare column can carry it. The widest that takes its type is T3, text(30).

        Placed 5 of 7 fields, and the old reader read every value back. Nothing was written.

        """,
    }

    expect client_files() == before
  })
}

test "a map that gives a field two columns on one pair is refused" with scenarios {
  with_tool(() => {
    write_client(
      [10, 20],
      [text_field("po", 10, ["invoice", "order"])],
      "po\n1,invoice,open,PO-7\n",
      [
        published_text("po", 10, "T1", `{"invoice": ["open", "paid"]}`),
        published_text("po", 10, "T2", `{"order": ["open"]}, "reserved": {"invoice": ["paid"]}`),
      ],
    )

    expect_refused(
      "layout fields records out" + each("", " --split"),
      "map.json: field po: it's in both T1 and T2 on invoice/paid",
    )
  })
}
