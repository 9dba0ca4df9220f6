// The search's view of the problem: fields that need a column, and where each is so far. Fields and
// columns are both numbered by position.
import ./column_map { ColumnMap }
import ./fields { Field }
import ./layout { Pair }

pub data Puzzle {
  column_count: Size,
  // For each field, the columns that can carry it and that no published field denies it, best
  // first.
  options: List<List<Size>>,
  // For each field, the other fields that it meets.
  rivals: List<List<Size>>,
}

pub fn Puzzle.new(taken: ColumnMap, unplaced: [Field]) -> Puzzle {
  var groups = Map<Pair, List<Size>>()
  for at, field in unplaced {
    for pair in field.applies { groups.get_or_insert(pair, []).push(at) }
  }

  Puzzle {
    column_count: taken.columns.size,
    options: unplaced.map(field => options_of(field, taken)),
    rivals: List.filled_by(unplaced.size, at => rivals_of(at, unplaced, groups)),
  }
}

fn options_of(field: Field, taken: ColumnMap) -> List<Size> {
  denied = Set.of(taken.entries.filter_map(other => {
    if other.held.has_any(field.applies) { other.column } else { none }
  }))

  var options = List<Size>()
  for at, column in taken.columns {
    if column.shape.can_carry(field.shape) and not denied.has(at) { options.push(at) }
  }

  options.sorted_by(at => taken.columns[at].shape.scarcity())
}

fn rivals_of(field: Size, unplaced: [Field], groups: Map<Pair, List<Size>>) -> List<Size> {
  var is_met = List.filled(unplaced.size, false), rivals = List<Size>()
  for pair in unplaced[field].applies {
    group = groups.get(pair) else panic("every pair of a field has a group")
    for other in group { is_met[other] = true }
  }

  for other, meets in is_met {
    if meets and other != field { rivals.push(other) }
  }

  rivals
}

pub type Seating {
  pub readonly puzzle: read Puzzle,
  pub readonly seats: List<Size?>,
  // For each field, how many of its options have none of its rivals.
  pub readonly free_counts: List<Int>,
  // For each column and each field, how many of the field's rivals are in that column. It's one
  // more if the column isn't among the field's options, so that 0 always means that there's room.
  blockers: List<List<Int>>,
}

pub fn Seating.new(puzzle: Puzzle) -> Seating {
  field_count = puzzle.options.size
  var blockers = List.filled(puzzle.column_count, List.filled(field_count, 1))
  for field, options in puzzle.options {
    for column in options { blockers[column][field] = 0 }
  }

  Seating {
    puzzle,
    seats: List<Size?>.filled(field_count, none),
    free_counts: puzzle.options.map(options => Int(options.size)),
    blockers,
  }
}

pub fn Seating.blocker_count(self, field: Size, column: Size) -> Int { @blockers[column][field] }

pub fn Seating.rivals_in(self, field: Size, column: Size) -> List<Size> {
  @puzzle.rivals[field].filter(rival => @seats[rival] == column)
}

pub fn Seating.seated_fields(self) -> List<Size> {
  var seated = List<Size>()
  for field, column in @seats {
    if column is not none { seated.push(field) }
  }

  seated
}

pub fn Seating.seat(edit self, field: Size, column: Size) {
  require @seats[field] is none and @blocker_count(field, column) == 0

  @seats[field] = column
  edit counts = @blockers[column]
  for rival in @puzzle.rivals[field] {
    if counts[rival] == 0 { @free_counts[rival] -= 1 }
    counts[rival] += 1
  }
}

pub fn Seating.unseat(edit self, field: Size) {
  column = @seats[field].take() else panic("only a seated field is unseated")
  edit counts = @blockers[column]
  for rival in @puzzle.rivals[field] {
    counts[rival] -= 1
    if counts[rival] == 0 { @free_counts[rival] += 1 }
  }
}

// Puts the field in its best column that has room as things stand, and returns whether there was
// one.
pub fn Seating.seat_if_free(edit self, field: Size) -> Bool {
  column = @best_free_column(field) else return false
  @seat(field, column)
  true
}

// Moves each seated field in turn to its best column that has room, and returns whether any moved.
pub fn Seating.move_to_better_columns(edit self) -> Bool {
  var has_moved = false
  for field in @seated_fields() {
    column = @best_free_column(field) else panic("a seated field's own column has room for it")
    if @seats[field] == column { continue }
    @unseat(field)
    @seat(field, column)
    has_moved = true
  }

  has_moved
}

fn Seating.best_free_column(self, field: Size) -> Size? {
  @puzzle.options[field].first_where(column => @blocker_count(field, column) == 0)
}

// Replaces the whole arrangement.
pub fn Seating.reseat(edit self, seats: [Size?]) {
  for field in @seated_fields() { @unseat(field) }
  for field, seat in seats {
    if seat is some(column) { @seat(field, column) }
  }
}
