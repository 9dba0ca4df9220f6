// Clients who rename their fields.
import io
import random
import server/scenarios { CommandResult, read_file, run_command, write_file }
import ../main { with_tool }
import ./clients {
  Client, client_files, edit_file, expect_placed, expect_refused, first_export, publish_first,
  published_entry, read_by_client, text_field, text_json,
}
import ./machine { as_root }
import ./random_clients { ModelField, model_client, revised }

const purchase_order = `{"name": "purchase_order", "was": "po_number", "type": "text", `
  + `"width": 10, "kinds": ["invoice", "order"]}`

// A client who has published po_number, queue and approver, and now gives po_number this
// definition.
fn write_renaming_client(definition: Str) {
  Client {
    fields: [
      text_field("queue", 10, ["ticket"]),
      text_field("approver", 10, ["invoice"]),
      definition,
    ],
    records: "id,kind,status,queue,approver,purchase_order\n1,invoice,open,,Ada,PO-7\n"
      + "2,order,open,,,\n"
      + "3,ticket,open,sales,,\n",
    published: [
      published_entry("po_number", 10, "T1", `{"invoice": ["open", "paid"], "order": ["open"]}`),
      published_entry("queue", 10, "T1", `{"ticket": ["open"]}`),
      published_entry("approver", 10, "T2", `{"invoice": ["open", "paid"]}`),
    ],
  }.write()
}

test "a renamed field keeps its column, and is read under its new name" with scenarios {
  with_tool(() => {
    write_renaming_client(purchase_order)
    before = client_files()
    description = "T1 text(10): purchase_order (was po_number), queue\nT2 text(20): approver"
    expect run_command("layout fields records out --dry-run") == CommandResult {
      stdout: "{description}\n\nPlaced 3 of 3 fields, and the old reader read every value back. "
        + "Nothing was written.\n",
    }

    expect client_files() == before
    write_file("old", "id,kind,status,queue,approver,po_number\n1,invoice,open,,Ada,PO-7\n")
    expect_refused("layout fields old out", "old: the column po_number isn't one of the fields")

    expect_placed(description, "3 of 3 fields")
    expect read_by_client() == "1 approver=Ada purchase_order=PO-7 2 purchase_order= 3 queue=sales"

    // Afterwards, `was` makes no difference.
    after = client_files()
    edit_file("fields", `"was": "po_number", `, each(`"was": "po_number", `, ""))
    expect_placed("T1 text(10): purchase_order, queue\nT2 text(20): approver", "3 of 3 fields")
    expect client_files() == after
  })
}

test "a split field that's renamed keeps its columns and what it reserves" with scenarios {
  with_tool(() => {
    Client {
      fields: [
        text_field("po", 10, ["invoice", "order"]),
        text_field("carrier", 10, ["order", "ticket"]),
        text_json("buyer", 10, `, "was": "owner", "kinds": ["invoice"]`),
        text_field("queue", 10, ["ticket"]),
      ],
      records: "id,kind,status,po,carrier,buyer,queue\n1,invoice,paid,PO-7,,Ada,\n"
        + "2,ticket,open,,UPS,,sales\n",
      published: [
        published_entry("po", 10, "T1", `{"invoice": ["open", "paid"], "order": ["open"]}`),
        published_entry("carrier", 10, "T2", `{"order": ["open"], "ticket": ["open"]}`),
        published_entry("owner", 10, "T1", `{"ticket": ["open"]}`),
        published_entry("owner", 10, "T2", `{"invoice": ["open", "paid"]}`),
      ],
    }.write()

    expect_placed(
      """
        T1 text(10): po, buyer (reserved)
        T2 text(20): carrier, buyer [invoice/open, invoice/paid] (was owner)

        Left out: queue, text(10)
          Published fields, which can't move, are in every column that can carry it.
          T1: older maps have buyer there on ticket/open
          T2: meets carrier on ticket/open
        """,
      "3 of 4 fields",
      exit_code: 1,
    )
  })
}

test "a renamed field is just new in a column that it gains" with scenarios {
  with_tool(() => {
    write_renaming_client(purchase_order.replace(`"order"]`, `"order", "ticket"]`))
    write_file(
      "records",
      "id,kind,status,queue,approver,purchase_order\n1,invoice,open,,Ada,PO-7\n"
        + "3,ticket,open,sales,,PO-9\n",
    )

    expect_placed(
      """
        T1 text(10): purchase_order [invoice/open, invoice/paid, order/open] (was po_number), queue
        T2 text(20): approver, purchase_order [ticket/open] (new)
        """,
      "3 of 3 fields",
      options: "--split",
    )
  })
}

test "a rename that's bad, or can't be made, is refused under the new name" with scenarios {
  (from, to, message) = each(
    (
      "10",
      "15",
      "a published field can't keep its position: field purchase_order is text(15), which doesn't "
        + "fit its column T1, text(10)",
    ),
    (`"po_number"`, `["po_number"]`, `fields: field purchase_order: "was" must be one name`),
    (
      "po_number",
      "queue",
      `fields: field purchase_order: "was" can't be queue, which is another field in this file`,
    ),
  )

  with_tool(() => {
    write_renaming_client(purchase_order.replace(from, to))
    expect_refused("layout fields records out" + each("", " --dry-run"), message)
  })
}

test "the file that renames a field serves a new client too" with scenarios {
  with_tool(() => {
    Client {
      fields: [purchase_order, text_field("approver", 20, ["invoice"])],
      records: "id,kind,status,purchase_order,approver\n1,invoice,open,PO-7,Ada\n",
    }.write()

    expect_placed(
      "T1 text(10): purchase_order (new)\nT2 text(20): approver (new)",
      "2 of 2 fields",
      options: "--new-client",
    )

    expect read_file("out/map.json") is some(saved) and not saved.contains("po_number")
  })
}

test "an old name is refused to a new field, until it's deleted from the map" with scenarios {
  with_tool(() => {
    write_renaming_client(purchase_order)
    expect run_command("layout fields records out").exit_code == 0
    Client {
      fields: [
        text_field("purchase_order", 10, ["invoice"]),
        text_field("po_number", 10, ["order"]),
      ],
      records: "id,kind,status,purchase_order,po_number\n",
    }.write()

    expect_refused(
      "layout fields records out",
      "field po_number: that name is taken, since older maps use it for purchase_order",
    )

    edit_file("out/map.json", `"po_number"`, "")
    expect_placed(
      "T1 text(10): purchase_order, queue (removed)\n"
        + "T2 text(20): approver (removed), po_number (new)",
      "2 of 2 fields",
    )
  })
}

// Writes the inputs of a client whose only field is for invoices.
fn write_only_field(name: Str, was: Str, published: List<Text> = []) {
  Client {
    fields: [text_json(name, 10, ", \"was\": \"{was}\", \"kinds\": [\"invoice\"]")],
    records: "id,kind,status,{name}\n1,invoice,open,PO-7\n2,invoice,paid,\n3,order,open,\n",
    published,
  }.write()
}

test "a was that's left over from an earlier rename is refused, and can be corrected"
    with scenarios {
  with_tool(() => {
    applies = `{"invoice": ["open", "paid"]}, "formerly": ["po_number"]`
    write_only_field("order_ref", "po_number", [
      published_entry("purchase_order", 10, "T1", applies),
    ])
    expect_refused(
      "layout fields records out" + each("", " --dry-run"),
      "field order_ref: it can't be renamed from po_number, since that's a former name of "
        + "purchase_order",
    )

    write_only_field("order_ref", "purchase_order")
    expect_placed(
      "T1 text(10): order_ref (was purchase_order)\nT2 text(20): unused",
      "1 of 1 field",
    )

    // Now it's one of the field's own former names.
    after = client_files()
    write_only_field("order_ref", "po_number")
    expect_placed("T1 text(10): order_ref\nT2 text(20): unused", "1 of 1 field")
    expect client_files() == after
  })
}

test "a was that names another field in the file is refused, even for a new client" with scenarios {
  with_tool(() => {
    Client {
      fields: [
        text_field("po_number", 10, ["invoice"]),
        text_json("approver", 10, `, "was": "po_number", "kinds": ["invoice"]`),
      ],
      records: "id,kind,status,po_number,approver\n1,invoice,open,PO-7,Ada\n2,order,open,,\n",
    }.write()

    expect_refused(
      "layout fields records out --new-client" + each("", " --dry-run"),
      `fields: field approver: "was" can't be po_number, which is another field in this file`,
    )

    expect not as_root(() => io.exists("out"))
  })
}

test "an old writer's field named status is renamed, and keeps its column" with scenarios {
  with_tool(() => {
    Client {
      fields: [
        text_json("approval", 10, `, "was": "status", "kinds": ["invoice"]`),
        text_json("queue", 10, `, "was": "kind", "kinds": ["ticket"]`),
      ],
      records: "id,kind,status,approval,queue\n1,invoice,open,held,\n2,invoice,paid,,\n"
        + "3,ticket,open,,sales\n",
      published: [published_entry("status", 10, "T2", `{"invoice": ["open", "paid"]}`)],
    }.write()

    // The second of these runs loads the map that the first saved.
    for (new, was) in [(" (new)", " (was status)"), ("", "")] {
      expect_placed("T1 text(10): queue{new}\nT2 text(20): approval{was}", "2 of 2 fields")
      expect read_file("out/export.tsv")
        == "id\tkind\tstatus\tT1\tT2\n1\tinvoice\topen\t\\N\theld\n2\tinvoice\tpaid\t\\N\t\n"
          + "3\tticket\topen\tsales\t\\N\n"
    }
  })
}

// Changes the field's name in the inputs that were last written, and nothing else.
fn rename_in_release(was: Str, name: Str) {
  edit_file("fields", "\"name\": \"{was}\"", "\"name\": \"{name}\", \"was\": \"{was}\"")
  (header, rows) = (read_file("records") else panic("it was written")).cut('\n')
  write_file("records", "{header.replace(was, name)}\n{rows else ""}")
}

test "renaming fields leaves the export the same, and doing it again changes neither file" (
  seed: u64,
  may_split: Bool,
) with scenarios {
  var rng = random.new(seed), wanted = List<ModelField>()
  command = "layout fields records out --new-client" + if may_split { " --split" } else { "" }
  with_tool(() => {
    // These releases leave fields that are removed, narrowed, split or left out.
    var exit_code = 0
    for _ in 0..6 {
      next = revised(edit rng, wanted)
      model_client(["T0", "T1"], next).write()
      ran = run_command(command)
      if ran.exit_code != 2 { (wanted, exit_code) = (next, ran.exit_code) }
    }

    model_client(["T0", "T1"], wanted).write()
    for at, field in wanted {
      if at == 0 or rng.below(2) == 0 { rename_in_release(field.name, "new{at}") }
    }

    export = read_file("out/export.tsv")
    expect run_command(command).exit_code == exit_code and read_file("out/export.tsv") == export
    after = client_files()
    again = run_command(command)
    expect again.exit_code == exit_code and not again.stdout.contains("(was ")
    expect client_files() == after
  })
}

test "whatever stops a rename, the export has one name or the other, and a rerun ends it"
    with scenarios {
  with_tool(() => {
    publish_first()
    rename_in_release("po", "ref")
    ran = simulate(() => run_command("layout fields records out"))
    expect read_by_client() == "1 ref=A7 2 queue="
      or (ran.exit_code != 0 and read_by_client() == "1 po=A7 2 queue=")
    expect run_command("layout fields records out").exit_code == 0
    expect read_by_client() == "1 ref=A7 2 queue=" and read_file("out/export.tsv") == first_export
  })
}
