import ./samples { field, pairs_in }

fn read_all(text: Str) -> List<Record> {
  vendor = Layout { pairs: pairs_in("order/open order/paid ticket/open"), columns: [] }
  wanted = [field("po", "order/open order/paid"), field("paid", "order/paid", :number(5))]
  var found = List<Record>()
  Records { text, vendor, wanted }.for_each(record => found.push(record))
  found
}

const header = "id,kind,status,po,paid\n"

test "an empty cell is blank where its field applies, and otherwise not applicable" {
  found = read_all(header + "1,order,paid,,12.50\n2,order,open,,\n3,ticket,open,,\n")
  expect found.map(record => record.values)
    == [Map.of_pairs([("po", ""), ("paid", "12.50")]), Map.of_pairs([("po", "")]), Map()]
}

test "columns are found by name, and cells are kept as they are" {
  expect read_all("paid,po,status,kind,id\r\n,\" a\r\n\"\"b \",open,order,007\r\n") == [
    Record {
      id: "007",
      pair: Pair { kind: "order", status: "open" },
      values: Map.of_pairs([("po", " a\r\n\"b ")]),
    },
  ]
}

test "a value that the export would lose or change is refused" {
  expect read_all(header + "1,order,open,,\n2,order,open,,5\n") fails Refusal {
    message: "line 3: paid has a value, but doesn't apply to order/open",
  }

  expect read_all(header + "1,order,paid,,123.50\n") fails Refusal {
    message: "line 2: paid is number(5), so it can't be \"123.50\"",
  }

  expect read_all(header + "1,ticket,paid,,\n") fails Refusal {
    message: "line 2: the layout has no kind and status ticket/paid",
  }
}

test "the header has each field, and nothing else" {
  expect read_all("id,kind,status,po\n") fails Refusal { message: "there's no column paid" }
  expect read_all("id,kind,status,po,paid,memo\n") fails Refusal {
    message: "the column memo isn't one of the fields",
  }

  expect read_all("") fails Refusal { message: "there's no column id" }
  expect read_all(header).is_empty()
}

test "CSV that's malformed is refused" {
  expect read_all(
    each(header + "1,order,open\n", header + "1,order,open,\"a,\n", "id," + header)
  ) fails Refusal { .. }
}
