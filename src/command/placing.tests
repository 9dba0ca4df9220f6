// Where a new client's fields go, and why one is left out.
import server/scenarios { CommandResult, run_command }
import ../main { with_tool }
import ./clients { Client, expect_placed, expect_refused, text_field, text_json }

test "a field on a crowded record is left out, but its values still have to apply" with scenarios {
  with_tool(() => {
    header = "id,kind,status,po,approver,memo\n1,invoice,paid,PO-7,Ada,rush\n"
    client = Client {
      fields: [
        text_field("po", 10, ["invoice"]),
        text_json("approver", 10, `, "statuses": ["paid"]`),
        text_field("memo", 10, ["invoice"]),
      ],
      records: header + "2,order,open,,,\n",
    }

    Client { ..client, records: header + "2,order,open,,,late\n" }.write()
    expect_refused(
      "layout fields records out --new-client",
      "records: line 3: memo has a value, but doesn't apply to order/open",
    )

    client.write()
    expect_placed(
      """
        T1 text(10): po (new)
        T2 text(20): approver (new)

        Left out: memo, text(10)
          On invoice/paid records, 3 fields compete for 2 columns (T1, T2): this one and po, approver.
          T1: meets po on invoice/open, invoice/paid
          T2: meets approver on invoice/paid
        """,
      "2 of 3 fields",
      exit_code: 1,
      options: "--new-client",
    )
  })
}

test "of three fields that each meet the others, the last is left out" with scenarios {
  (options, reason, outcome) = each(
    ("--dry-run", "No arrangement has room for it as well as po, carrier.", "Nothing was written"),
    (
      "--effort 1",
      "The search gave up, so it might have fit. Now that the other fields are published, they "
        + "can't move to make room.",
      "Wrote map.json and export.tsv",
    ),
  )

  with_tool(() => {
    Client {
      fields: [
        text_field("po", 10, ["invoice", "order"]),
        text_field("carrier", 10, ["order", "ticket"]),
        text_field("owner", 10, ["invoice", "ticket"]),
      ],
      records: "id,kind,status,po,carrier,owner\n1,invoice,open,PO-7,,Ada\n2,ticket,open,,UPS,\n",
    }.write()

    expect run_command("layout fields records out --new-client {options}") == CommandResult {
      exit_code: 1,
      stdout: """
        T1 text(10): po (new)
        T2 text(20): carrier (new)

        Left out: owner, text(10)
          {reason}
          T1: meets po on invoice/open, invoice/paid
          T2: meets carrier on ticket/open

        Placed 2 of 3 fields, and the old reader read every value back. {outcome}.

        """,
    }
  })
}

test "earlier fields are rearranged to make room for a wide one" with scenarios {
  with_tool(() => {
    Client {
      fields: [
        text_field("po", 10, ["invoice"]),
        text_field("ref", 10, ["invoice", "order"]),
        text_field("terms", 15, ["order"]),
      ],
      records: "id,kind,status,po,ref,terms\n1,invoice,open,PO-7,R1,\n2,order,open,,R2,net 30\n",
    }.write()

    expect_placed(
      "T1 text(10): ref (new)\nT2 text(20): po (new), terms (new)",
      "3 of 3 fields",
      options: "--new-client",
    )
  })
}
