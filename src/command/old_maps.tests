// Clients whose maps the old writer made.
import server/scenarios { write_file }
import ../main { with_tool }
import ./clients { Client, date_column, expect_placed, expect_refused, text_columns, write_map }

const invoice_po = `{"name": "po", "type": "text", "width": 10, "kinds": ["invoice"]}`

// The fields in this client's map have no width.
const old_client = Client {
  kinds: `{"invoice": ["open"], "ticket": ["open"]}`,
  columns: text_columns([10, 20]) + [`{"name": "N1", "type": "number", "width": 8}`, date_column],
  fields: [invoice_po],
  records: "id,kind,status,po\n1,invoice,open,PO-7\n",
  published: [
    `{"name": "po", "type": "text", "column": "T2", "applies": {"invoice": ["open"]}}`,
    `{"name": "amount", "type": "number", "column": "N1", "applies": {"invoice": ["open"]}}`,
  ],
}

test "an old map whose fields have no width is taken over" with scenarios {
  with_tool(() => {
    Client {
      ..old_client,
      fields: [
        invoice_po,
        `{"name": "amount", "type": "number", "width": 6, "kinds": ["invoice"]}`,
        `{"name": "queue", "type": "text", "width": 15, "kinds": ["ticket"]}`,
      ],
      records: "id,kind,status,po,amount,queue\n1,invoice,open,PO-7,12.50,\n"
        + "2,ticket,open,,,sales\n",
    }.write()

    for label in ["queue (new)", "queue"] {
      expect_placed(
        "T1 text(10): unused\nT2 text(20): po, {label}\nN1 number(8): amount\nD1 date: unused",
        "3 of 3 fields",
      )
    }
  })
}

test "an old field with no width keeps its place when it's removed" with scenarios {
  with_tool(() => {
    Client {
      ..old_client,
      fields: [`{"name": "memo", "type": "text", "width": 15, "kinds": ["invoice"]}`],
      records: "id,kind,status,memo\n1,invoice,open,rush\n",
    }.write()

    expect_placed(
      """
        T1 text(10): unused
        T2 text(20): po (removed)
        N1 number(8): amount (removed)
        D1 date: unused

        Left out: memo, text(15)
          Published fields, which can't move, are in every column that can carry it.
          T2: older maps have po there on invoice/open
        """,
      "0 of 1 field",
      exit_code: 1,
    )
  })
}

test "an old field with no width has to fit as the fields file defines it" with scenarios {
  with_tool(() => {
    Client { ..old_client, fields: [invoice_po.replace("10", "21")] }.write()

    expect_refused(
      "layout fields records out",
      "a published field can't keep its position: field po is text(21), which doesn't fit its "
        + "column T2, text(20)",
    )
  })
}

test "an old map's null applies or statuses are empty" with scenarios {
  with_tool(() => {
    Client {
      ..old_client,
      fields: [
        invoice_po,
        `{"name": "hours", "type": "number", "width": 4, "kinds": ["ticket"]}`,
        `{"name": "memo", "type": "text", "width": 5, "kinds": ["invoice"]}`,
      ],
      records: "id,kind,status,po,hours,memo\n1,invoice,open,PO-7,,rush\n2,ticket,open,,1.5,\n",
      published: [
        `{"name": "gone", "type": "text", "width": 5, "column": "T1", "applies": null}`,
        `{"name": "po", "type": "text", "width": 10, "column": "T2",`
          + ` "applies": {"invoice": ["open"], "ticket": null}}`,
        `{"name": "hours", "type": "number", "width": 4, "column": "N1", "applies": null}`,
      ],
    }.write()

    expect_placed(
      "T1 text(10): gone (removed), memo (new)\nT2 text(20): po\n"
        + "N1 number(8): hours\nD1 date: unused",
      "3 of 3 fields",
    )
  })
}

test "an old map's fields may be null, but not missing" with scenarios {
  with_tool(() => {
    old_client.write()
    write_map(old_client.columns, "null")
    expect_placed(
      "T1 text(10): po (new)\nT2 text(20): unused\nN1 number(8): unused\nD1 date: unused",
      "1 of 1 field",
    )

    write_file("out/map.json", "\{\"columns\": [{old_client.columns.join(", ")}]}")
    expect_refused("layout fields records out", `map.json: "fields": is needed`)
  })
}

test "an old map's width on a date is ignored" with scenarios {
  with_tool(() => {
    Client {
      ..old_client,
      fields: [`{"name": "due", "type": "date", "kinds": ["invoice"]}`],
      records: "id,kind,status,due\n1,invoice,open,2027-02-01\n",
    }.write()

    write_map(
      old_client.columns.map(column => column.replace(`"date"`, `"date", "width": 10`)),
      `[{"name": "due", "type": "date", "width": 10, "column": "D1",`
        + ` "applies": {"invoice": ["open"]}}]`,
    )

    expect_placed(
      "T1 text(10): unused\nT2 text(20): unused\nN1 number(8): unused\nD1 date: due",
      "1 of 1 field",
    )
  })
}
