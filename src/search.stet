// An exhaustive search for a way to seat one more field. It backtracks, always taking next the
// field with the fewest columns left, and jumps back over choices that had no part in a dead end.
import ./seating { Puzzle, Seating }

// `impossible` lists the seated fields that rule the newcomer out.
pub type Verdict = found | impossible(List<Size>) | out_of_steps

// Changes the board only if it finds room for the newcomer and for all that are seated.
pub fn make_room(edit board: Seating, newcomer: Size, steps: Int) -> Verdict {
  var search = Search {
    board: Seating(board.puzzle),
    fields: [newcomer] + board.seated_fields(),
    classes: classes_of(board.puzzle),
    steps_left: steps,
  }

  match search.extend() {
    :solved => {
      board.reseat(search.board.seats)
      :found
    }
    :stuck(dead_end) => :impossible(dead_end.involved.filter(f => f != newcomer).keys().sorted())
    :out_of_steps => :out_of_steps
  }
}

type Search {
  board: Seating,
  fields: List<Size>,
  classes: List<Size>,
  // The seated fields, in the order that they were seated.
  trail: List<Size> = [],
  steps_left: Int,
}

// The `involved` fields can't all be seated while the `culprits` stay where they are.
data DeadEnd { involved: Set<Size>, culprits: Set<Size> }

type Progress = solved | stuck(DeadEnd) | out_of_steps

// Gives the same number to columns that are options for the same fields.
fn classes_of(puzzle: Puzzle) -> List<Size> {
  var takers = List.filled(puzzle.column_count, List<Size>())
  for field, options in puzzle.options {
    for column in options { takers[column].push(field) }
  }

  takers.map(fields => takers.find(fields) else panic("a list has its own items"))
}

// Seats the remaining fields. If it gets stuck, it leaves the board as it was.
fn Search.extend(edit self) -> Progress {
  field = @most_constrained() else return :solved
  var dead_end = DeadEnd { involved: Set.of([field]), culprits: Set() }
  for column in @columns_to_try(field) {
    if @steps_left == 0 { return :out_of_steps }
    @steps_left -= 1
    @board.seat(field, column)
    @trail.push(field)
    progress = @extend()
    :stuck(below) = progress else return progress
    _ = @trail.pop()
    @board.unseat(field)

    // If this field wasn't to blame, its other columns would end in the same way.
    if not below.culprits.has(field) { return progress }
    dead_end.involved.add_all(below.involved)
    dead_end.culprits.add_all(below.culprits)
  }

  dead_end.culprits.swap_remove(field)
  dead_end.culprits.extend(@first_blockers(field))
  :stuck(dead_end)
}

fn Search.most_constrained(self) -> Size? {
  waiting = @fields.filter(field => @board.seats[field] is none)
  waiting.min_by(field => (@board.free_counts[field], -@board.puzzle.rivals[field].size))
}

// Empty columns of one class are interchangeable, so only the first of them is worth trying.
fn Search.columns_to_try(self, field: Size) -> List<Size> {
  var is_used = List.filled(@classes.size, false), tried_classes = Set<Size>()
  for other in @trail { is_used[@column_of(other)] = true }

  var columns = List<Size>()
  for column in @board.puzzle.options[field] {
    if @board.blocker_count(field, column) > 0 { continue }
    if is_used[column] or tried_classes.add(@classes[column]) { columns.push(column) }
  }

  columns
}

// For each of the field's options that has a rival in it, the rival that got there first.
fn Search.first_blockers(self, field: Size) -> List<Size> {
  var is_rival = List.filled(@board.seats.size, false)
  for rival in @board.puzzle.rivals[field] { is_rival[rival] = true }

  var unexplained = Set.of(@board.puzzle.options[field]), blockers = List<Size>()
  for other in @trail {
    if is_rival[other] and unexplained.swap_remove(@column_of(other)) { blockers.push(other) }
  }

  blockers
}

fn Search.column_of(self, field: Size) -> Size {
  @board.seats[field] else panic("the trail has only seated fields")
}
