// The limits that README.md gives.
import file_details
import server/scenarios { CommandResult, run_command }
import ../main { with_tool }
import ./clients {
  Client, expect_placed, expect_refused, first_client, publish_first, published_entry, text_columns,
  text_field, text_json,
}
import ./machine { as_root }

test "a removed field's name, used again, counts as the same field" with scenarios {
  with_tool(() => {
    Client {
      fields: [`{"name": "po", "type": "flag", "kinds": ["order"]}`],
      records: "id,kind,status,po\n",
      published: [published_entry("po", 10, "T2", `{}, "reserved": {"order": ["open"]}`)],
    }.write()

    expect_placed("T1 text(10): unused\nT2 text(20): po", "1 of 1 field")
  })
}

test "a later field that fits whole can keep out an earlier one that needs splitting"
    with scenarios {
  has_minor = each(true, false)
  with_tool(() => {
    minor: List<Text> = if has_minor { [text_field("minor", 10, ["order"])] } else { [] }
    Client {
      fields: [text_field("vital", 10, ["order", "ticket"])] + minor,
      records: "id,kind,status,vital" + if has_minor { ",minor\n" } else { "\n" },
      published: [
        published_entry("x", 10, "T1", `{"ticket": ["open"]}`),
        published_entry("y", 10, "T2", `{"order": ["open"]}`),
      ],
    }.write()

    ran = run_command("layout fields records out --split")
    expect ran.stderr == "" and ran.stdout.contains("Left out: vital") == has_minor
  })
}

test "reordering published fields can get a refused run through" with scenarios {
  // Given the chance, narrow takes T3 for both of its new pairs, though T2 would do for one.
  narrow = text_json("narrow", 10, `, "kinds": ["a", "b", "c"]`)
  wide = text_json("wide", 60, `, "kinds": ["b", "d"]`)
  (wanted, exit_code) = each(([narrow, wide], 2), ([wide, narrow], 0))
  with_tool(() => {
    Client {
      kinds: `{"a": ["open"], "b": ["open"], "c": ["open"], "d": ["open"]}`,
      columns: text_columns([60, 10, 60]),
      fields: wanted,
      records: "id,kind,status,narrow,wide\n",
      published: [
        published_entry("narrow", 10, "T1", `{"a": ["open"]}`),
        published_entry("wide", 60, "T1", `{"d": ["open"]}`),
        published_entry("x", 10, "T1", `{"b": ["open"], "c": ["open"]}`),
        published_entry("y", 10, "T2", `{"c": ["open"]}`),
      ],
    }.write()

    expect run_command("layout fields records out --split").exit_code == exit_code
  })
}

test "an unknown was is ignored, null kinds are all kinds, and a last line needs no end"
    with scenarios {
  with_tool(() => {
    Client {
      fields: [text_json("order_ref", 10, `, "was": "purchase_order", "kinds": null`)],
      records: "id,kind,status,order_ref\n1,invoice,open,PO-7\n2,ticket,open,PO-8",
      published: [published_entry("po", 10, "T1", `{"invoice": ["open", "paid"]}`)],
    }.write()

    expect run_command("layout fields records out --dry-run") == CommandResult {
      stdout: "T1 text(10): po (removed)\nT2 text(20): order_ref (new)\n\n"
        + "Placed 1 of 1 field, and the old reader read every value back. Nothing was written.\n",
    }
  })
}

test "a was that's given twice is refused by its position" with scenarios {
  with_tool(() => {
    Client { ..first_client, fields: [text_json("po", 10, `, "was": "a", "was": "b"`)] }.write()
    expect_refused("layout fields records out --new-client", `fields: "[0].was": appears twice`)
  })
}

test "an input in the client's folder can't be a link out of it" with scenarios {
  with_tool(() => {
    publish_first()
    as_root(() => file_details.make_symlink("../layout", "out/layout"))
    expect_refused("out/layout fields records out", "out/layout: access is denied")
  })
}
