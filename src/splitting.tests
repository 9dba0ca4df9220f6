import ./samples { columns, field, pairs_in }
import ./shapes { Shape }

// Each column has a field of its own, on the pairs that `taken` gives for it.
fn map_with(shapes: [Shape], taken: [Str]) -> ColumnMap {
  entries = List.filled_by(taken.size, at => Entry(field("f{at}", taken[at], :date), at))
  ColumnMap.of(columns(shapes), entries)
}

fn parts_of(applies: Str, shapes: [Shape], taken: [Str]) -> List<(Size, Text)> {
  var map = map_with(shapes, taken)
  expect split(edit map, field("due", applies, :date))
  map.entries[taken.size..].map(entry => (entry.column, layout.describe(entry.field.applies)))
}

test "the column that's free on the most of the unplaced pairs is taken first" {
  // C1 is free on more pairs than C2 is, but on fewer of those that C3 leaves.
  expect parts_of("a b c d e f", [:date; 4], ["a b c d e", "a b f", "a b c d", "e f"])
    == [(3, "a/open, b/open, c/open, d/open"), (2, "e/open, f/open")]
}

test "ties go to a column that isn't text, then the narrowest, then the first" {
  expect parts_of("a b", [:text(10), :date, :text(10)], ["a", "a", "b"])
    == [(1, "b/open"), (2, "a/open")]
  expect parts_of("a b", [:text(20), :text(10), :text(10), :text(30)], ["a", "a", "a", "b"])
    == [(1, "b/open"), (3, "a/open")]
}

test "a field takes nothing if one of its pairs has no free column" {
  var map = map_with([:date, :text(10), :text(9)], ["a c", "b c"])
  (before, due) = (copy map.entries, field("due", "a b c", :date))
  expect blocked_pairs(due, map) == pairs_in("c")
  expect not split(edit map, due) and map.entries == before
}
