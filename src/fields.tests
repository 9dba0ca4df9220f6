import ./samples { field, pairs_in }

fn vendor() -> Layout {
  Layout { pairs: pairs_in("invoice/open invoice/paid ticket/open ticket/closed"), columns: [] }
}

// Parses a flag named f that has these other members.
fn file_with(members: Str) -> FieldsFile {
  parse(`[{"name": "f", "type": "flag"` + members + "}]", vendor())
}

fn flag_with(members: Str) -> List<Field> { file_with(members).fields }

test "a field applies to each of its kinds in each of its statuses that the kind has" {
  expect flag_with("") == [field("f", "invoice/open invoice/paid ticket/open ticket/closed", :flag)]
  expect flag_with(`, "kinds": ["ticket"]`) == [field("f", "ticket/open ticket/closed", :flag)]
  expect flag_with(`, "statuses": ["open"]`) == [field("f", "invoice/open ticket/open", :flag)]
  expect flag_with(`, "kinds": ["invoice", "ticket"], "statuses": ["paid", "closed"]`)
    == [field("f", "invoice/paid ticket/closed", :flag)]
}

test "a misspelling is refused, since it would change where the field applies" {
  expect flag_with(`, "kinds": ["tiket"]`) fails Refusal {
    message: "field f: the layout has no kind tiket",
  }

  expect flag_with(`, "kinds": ["ticket"], "statuses": ["open", "paid"]`) fails Refusal {
    message: "field f: none of its kinds has the status paid",
  }

  expect flag_with(`, "status": ["paid"]`) fails Refusal { .. }
}

test "a field that applies to nothing is refused" {
  expect flag_with(each(`, "kinds": []`, `, "statuses": []`)) fails Refusal {
    message: "field f: it applies to no record",
  }
}

test "two fields can't have one name" {
  expect flag_with(`}, {"name": "f", "type": "date"`) fails Refusal {
    message: "field f: that name is already taken",
  }
}

test "a field can't have a fixed column's name" {
  name = each("id", "kind", "status")
  expect parse(`[{"name": "` + name + `", "type": "flag"}]`, vendor()) fails Refusal {
    message: "field {name}: that name is already taken",
  }
}

test "a field may give its previous name, whatever that is" (drawn: Name) {
  expect file_with("").renames.is_empty()
  was = each([drawn] + layout.fixed_columns)
  if was == "f" { return }
  file = file_with(", \"was\": {json.quote(was)}")
  expect file.renames == [Rename { name: "f", was }] and file.fields == flag_with("")
}

test "a was that isn't one name is refused, and names its field" {
  was = each(`""`, `["e"]`, `["d", "e"]`, "7", "true", "null", `{"name": "e"}`)
  expect file_with(", \"was\": {was}") fails Refusal { message: `field f: "was" must be one name` }
}

test "a was can't be the field's own name" {
  expect file_with(`, "was": "f"`) fails Refusal { message: `field f: "was" can't be f` }
}
