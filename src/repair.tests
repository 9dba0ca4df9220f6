import ./column_map { ColumnMap }
import ./fields { Field }
import ./layout { Column }
import ./planner
import ./samples { columns, field, random_field, random_shape }
import ./search
import ./seating { Puzzle }
import ./shapes { Shape }

fn text_columns(count: Size) -> ColumnMap { ColumnMap(columns(List.filled(count, Shape.text(10)))) }

// These all fit in eight columns, since they're made by cutting up each column's kinds of record.
fn tightly_packed(fields_per_column: Size, seed: Int) -> List<Field> {
  var rng = random.new(seed), kinds = List.filled_by(40, at => "kind{at}"), packed = List<Field>()
  for _ in 0..8 {
    rng.shuffle(edit kinds)
    for part in kinds[..4 * fields_per_column].chunks(4) {
      packed.push(field("f{packed.size}", part.join(" ")))
    }
  }

  rng.shuffle(edit packed)
  packed
}

fn fits_by_search_alone(spare: ColumnMap, wanted: [Field]) -> Bool {
  puzzle = Puzzle(spare, wanted)
  var board = Seating(puzzle)
  for at in 0..wanted.size {
    if board.seat_if_free(at) { continue }
    if search.make_room(edit board, at, planner.default_effort) is not :found { return false }
  }

  true
}

test "tight maps are completed, even those that the exhaustive search gives up on" {
  spare = text_columns(8)
  clients = List.filled_by(8, seed => tightly_packed(7, seed))
  expect clients.any(wanted => not fits_by_search_alone(spare, wanted))
  for wanted in clients {
    expect planner.plan(spare, spare.columns, wanted).misfits.is_empty()
  }
}

// With eight fields to a column, neither search finds the answer in so few steps.
test "a map that's too hard to complete is never called impossible" {
  spare = text_columns(8)
  misfits = planner.plan(spare, spare.columns, tightly_packed(8, seed: 1), 2000).misfits
  expect not misfits.is_empty() and misfits.all(misfit => misfit.reason == :undecided)
}

test "a repair takes no more steps than it's given" {
  // b meets both a and d, so it takes a step to push one of them out, and another to seat that.
  puzzle = Puzzle(text_columns(2), [field("a", "p"), field("d", "q"), field("b", "p q")])
  var board = Seating(puzzle)
  board.reseat([some(0), some(1), none])
  expect not make_room(edit board, 2, 1) and make_room(edit board, 2, 2)
}

test "a repair that fails puts every field back" (steps: u8) {
  puzzle = Puzzle(text_columns(2), [field("a", "p q"), field("b", "q r"), field("c", "r p")])
  var board = Seating(puzzle)
  expect board.seat_if_free(0) and board.seat_if_free(1)
  expect not make_room(edit board, 2, steps)
  expect board.seats == [some(0), some(1), none] and board.free_counts == [1, 1, 0]
}

test "a date that was moved to make room doesn't keep a text column that it has no need of" {
  spare = columns([:text(10), :text(10), :date])
  wanted = [
    field("a", "p r", :date),
    field("b", "p q", :date),
    field("c", "r", :date),
    field("d", "q"),
    field("e", "p q"),
  ]

  // Three steps are too few for the exhaustive search. A later release adds a text field.
  first = planner.plan(ColumnMap([]), spare, wanted, 3)
  expect first.misfits.is_empty()
  expect planner.plan(first.map, spare, wanted + [field("memo", "r")]).misfits.is_empty()
}

// The model's own version of the order in NOTES.md: not text, then the narrowest, then the first.
fn preference(spare: [Column], at: Size) -> (Bool, Int, Int) {
  (spare[at].shape is :text(_), spare[at].shape.width(), at)
}

fn has_room(map: ColumnMap, at: Size, newcomer: Field) -> Bool {
  map.columns[at].shape.can_carry(newcomer.shape)
    and map.entries.all(other => other.column != at or not other.held.has_any(newcomer.applies))
}

test "whichever search made room, no field passes over a better column that's free" (seed: u64) {
  var rng = random.new(seed)
  spare = columns(List.filled_by(6, _ => random_shape(edit rng, width: 10 + rng.below(3))))
  wanted = List.filled_by(20, at => random_field(edit rng, "f{at}"))
  made = planner.plan(ColumnMap([]), spare, wanted, each(2, 8, planner.default_effort))
  for at in 0..spare.size {
    expect not made.misfits.any(misfit => has_room(made.map, at, misfit.field))
    for entry in made.map.entries {
      if has_room(made.map, at, entry.field) {
        expect preference(spare, entry.column) < preference(spare, at)
      }
    }
  }
}
