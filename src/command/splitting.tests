// Clients whose fields have to be split.
import server/scenarios { CommandResult, read_file, run_command }
import ../main { with_tool }
import ./clients {
  Client, client_files, expect_placed, expect_refused, published_entry, text_columns, text_field,
  text_json,
}

test "a published field that gains a kind is split, but only with --split" with scenarios {
  with_tool(() => {
    Client {
      fields: [
        text_field("topic", 15, ["ticket"]),
        text_field("po_number", 10, ["invoice", "order", "ticket"]),
        text_field("queue", 10, ["ticket"]),
      ],
      records: "id,kind,status,topic,po_number,queue\n1,invoice,open,,PO-7,\n2,order,open,,PO-8,\n"
        + "3,ticket,open,late,PO-9,sales\n",
      published: [
        published_entry("po_number", 10, "T1", `{"invoice": ["open", "paid"]}`),
        published_entry("queue", 10, "T1", `{"ticket": ["open"]}`),
      ],
    }.write()

    expect_refused(
      "layout fields records out",
      "a published field can't keep its position: fields po_number and queue are both in column "
        + "T1, and would meet on ticket/open",
    )

    expect_placed(
      """
        T1 text(10): po_number [invoice/open, invoice/paid, order/open], queue
        T2 text(20): po_number [ticket/open] (new)

        Left out: topic, text(15)
          Published fields, which can't move, are in every column that can carry it.
          T2: meets po_number on ticket/open
          Not split: no column is free on ticket/open.
        """,
      "2 of 3 fields",
      exit_code: 1,
      options: "--split",
    )

    expect read_file("out/export.tsv")
      == "id\tkind\tstatus\tT1\tT2\n1\tinvoice\topen\tPO-7\t\\N\n2\torder\topen\tPO-8\t\\N\n"
        + "3\tticket\topen\tsales\tPO-9\n"
  })
}

test "a split field that needs another column is told to use --split" with scenarios {
  with_tool(() => {
    Client {
      fields: [
        text_json("po", 10),
        text_field("queue", 10, ["ticket"]),
        text_field("topic", 10, ["ticket"]),
      ],
      records: "id,kind,status,po,queue,topic\n1,ticket,open,PO-7,sales,late\n",
      published: [
        published_entry("po", 10, "T1", `{"invoice": ["open", "paid"]}`),
        published_entry("po", 10, "T2", `{"order": ["open"]}`),
        published_entry("queue", 10, "T1", `{"ticket": ["open"]}`),
        published_entry("topic", 10, "T2", `{"ticket": ["open"]}`),
      ],
    }.write()

    expect_refused(
      "layout fields records out",
      "a published field can't keep its position: field po: none of its columns is free on "
        + "ticket/open, and it takes --split to give it another",
    )
  })
}

test "if the vendor adds a status that two fields of a column want, the later is split"
    with scenarios {
  with_tool(() => {
    fee = `{"name": "fee", "type": "number", "width": 6, `
    hours = `{"name": "hours", "type": "number", "width": 4, `
    Client {
      kinds: `{"invoice": ["open", "paid"], "order": ["open"], "ticket": ["open", "paid"]}`,
      columns: [
        text_json("T1", 10),
        `{"name": "N1", "type": "number", "width": 8}`,
        `{"name": "N2", "type": "number", "width": 12}`,
      ],
      fields: [hours + `"kinds": ["ticket"]}`, fee + `"statuses": ["paid"]}`],
      records: "id,kind,status,hours,fee\n1,invoice,paid,,12.50\n2,ticket,open,1.5,\n"
        + "3,ticket,paid,2,\n",
      published: [
        fee + `"column": "N1", "applies": {"invoice": ["paid"]}}`,
        hours + `"column": "N1", "applies": {"ticket": ["open"]}}`,
      ],
    }.write()

    expect_placed(
      """
        T1 text(10): unused
        N1 number(8): fee [invoice/paid], hours
        N2 number(12): fee [ticket/paid] (new)
        """,
      "2 of 2 fields",
      options: "--split",
    )
  })
}

test "a new field is split, keeps its places when it's narrowed, and stays split" with scenarios {
  with_tool(() => {
    whole: List<Text> = [
      text_field("po", 10, ["invoice", "order"]),
      text_field("carrier", 10, ["order", "ticket"]),
    ]
    wanted = whole + [text_field("owner", 10, ["invoice", "ticket"])]
    records = "id,kind,status,po,carrier,owner\n1,invoice,open,PO-7,,Ada\n2,invoice,paid,PO-8,,\n"
      + "3,order,open,,DHL,\n4,ticket,open,,UPS,Ben\n"
    Client { fields: wanted, records }.write()
    expect_placed(
      """
        T1 text(10): po (new), owner [ticket/open] (new)
        T2 text(20): carrier (new), owner [invoice/open, invoice/paid] (new)
        """,
      "3 of 3 fields",
      options: "--new-client --split",
    )

    first_files = client_files()
    Client {
      fields: whole + [text_field("owner", 10, ["invoice"]), text_field("queue", 10, ["ticket"])],
      records: "id,kind,status,po,carrier,owner,queue\n1,invoice,open,PO-7,,Ada,\n"
        + "4,ticket,open,,UPS,,sales\n",
    }.write()

    expect_placed(
      """
        T1 text(10): po, owner (reserved)
        T2 text(20): carrier, owner [invoice/open, invoice/paid]

        Left out: queue, text(10)
          Published fields, which can't move, are in every column that can carry it.
          T1: older maps have owner there on ticket/open
          T2: meets carrier on ticket/open
          Not split: no column is free on ticket/open.
        """,
      "3 of 4 fields",
      exit_code: 1,
      options: "--split",
    )

    Client { fields: wanted, records }.write()
    expect_placed(
      """
        T1 text(10): po, owner [ticket/open]
        T2 text(20): carrier, owner [invoice/open, invoice/paid]
        """,
      "3 of 3 fields",
    )

    expect client_files() == first_files
  })
}

test "a dry run shows whole fields placed first, and then the others split" with scenarios {
  with_tool(() => {
    Client {
      columns: text_columns([10, 20, 30]),
      fields: [
        text_field("po", 10, ["invoice"]),
        text_field("carrier", 20, ["order"]),
        text_field("topic", 30, ["ticket"]),
        text_json("note", 25),
        text_json("owner", 10),
        text_field("terms", 25, ["order"]),
        text_json("essay", 40),
      ],
      records: "id,kind,status,po,carrier,topic,note,owner,terms,essay\n"
        + "1,invoice,paid,PO-7,,,hello,Ada,,\n"
        + "2,order,open,,DHL,,,,net 30,\n3,ticket,open,,,late,,Ben,,\n",
      published: [
        published_entry("po", 10, "T1", `{"invoice": ["open", "paid"]}`),
        published_entry("carrier", 20, "T2", `{"order": ["open"]}`),
        published_entry("topic", 30, "T3", `{"ticket": ["open"]}`),
      ],
    }.write()

    before = client_files()
    expect run_command("layout fields records out --split --dry-run") == CommandResult {
      exit_code: 1,
      stdout: """
        T1 text(10): po, owner [order/open] (new)
        T2 text(20): carrier, owner [invoice/open, invoice/paid, ticket/open] (new)
        T3 text(30): topic, terms (new)

        Left out: note, text(25)
          Published fields, which can't move, are in every column that can carry it.
          T3: meets topic on ticket/open; meets terms on order/open
          Not split: no column is free on order/open, ticket/open.

        Left out: essay, text(40)
          No spare column can carry it. The widest that takes its type is T3, text(30).

        Placed 5 of 7 fields, and the old reader read every value back. Nothing was written.

        """,
    }

    expect client_files() == before
  })
}

test "a map that gives a field two columns on one pair is refused" with scenarios {
  with_tool(() => {
    Client {
      fields: [text_field("po", 10, ["invoice", "order"])],
      records: "id,kind,status,po\n1,invoice,open,PO-7\n",
      published: [
        published_entry("po", 10, "T1", `{"invoice": ["open", "paid"]}`),
        published_entry("po", 10, "T2", `{"order": ["open"]}, "reserved": {"invoice": ["paid"]}`),
      ],
    }.write()

    expect_refused(
      "layout fields records out" + each("", " --split"),
      "map.json: field po: it's in both T1 and T2 on invoice/paid",
    )
  })
}
