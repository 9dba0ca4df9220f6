import ./samples { columns, pairs_in }

test "a layout has its kinds' statuses, and its columns in order" {
  vendor = Layout.parse("""
    \{"kinds": \{"invoice": ["open", "paid"], "ticket": ["open"]},
     "columns": [\{"name": "C0", "type": "text", "width": 5}, \{"name": "C1", "type": "date"}]}
    """)
  expect vendor.pairs == pairs_in("invoice/open invoice/paid ticket/open")
  expect vendor.columns == columns([:text(5), :date])
}

fn refusal_of(columns_json: Str) -> Text {
  _ = Layout.parse(`{"kinds": {}, "columns": [` + columns_json + "]}") catch e { return e.message }
  "accepted"
}

test "a mistake in a column is refused" {
  expect refusal_of(`{"name": "A", "type": "text"}`) == "column A: the type text needs a width"
  expect refusal_of(`{"name": "A", "type": "flag", "width": 1}`)
    == "column A: the type flag can't have a width"
  expect refusal_of(`{"name": "A", "type": "flag"}, {"name": "A", "type": "date"}`)
    == "column A: that name is already taken"
  expect refusal_of(`{"name": "id", "type": "flag"}`) == "column id: that name is already taken"
  expect refusal_of(`{"name": "A", "type": "text", "width": 0}`).contains("columns[0].width")
  expect refusal_of(`{"name": "", "type": "flag"}`).contains("columns[0].name")
}

test "an unknown member is refused" {
  expect Layout.parse(`{"kinds": {}, "columns": [], "spare": []}`) fails Refusal { .. }
  expect refusal_of(`{"name": "A", "type": "flag", "size": 1}`).ends_with("isn't allowed here")
}
