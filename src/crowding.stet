// Finds the simplest reason for a field not to fit: too many fields on one record. Counting shows
// that at once, where a search could take forever.
import ./fields { Field }
import ./layout { Pair }
import ./seating { Seating }

// The newcomer and the `others` all apply on `pair`, and between them can use only `columns`,
// which are one too few.
pub data Crowd { pair: Pair, others: List<Size>, columns: List<Size> }

// Returns the smallest crowd that keeps the newcomer out.
pub fn find(board: Seating, newcomer: Size, unplaced: [Field]) -> Crowd? {
  crowds =
    unplaced[newcomer].applies.filter_map(pair => { crowd_in(pair, board, newcomer, unplaced) })

  crowds.min_by(crowd => crowd.others.size)
}

// Follows the newcomer's options to the fields that are in them, and then those fields' options. If
// that never reaches a vacant column, the fields that it reached outnumber their columns.
fn crowd_in(pair: Pair, board: Seating, newcomer: Size, unplaced: [Field]) -> Crowd? {
  var occupants = List<Size?>.filled(board.puzzle.column_count, none)
  for field, seat in board.seats {
    if seat is some(column) and unplaced[field].applies.has(pair) { occupants[column] = field }
  }

  var reached = Set<Size>(), others = List<Size>(), pending: List<Size> = [newcomer]
  while pending.pop() is some(field) {
    for column in board.puzzle.options[field] {
      occupant = try occupants[column]
      if reached.add(column) {
        others.push(occupant)
        pending.push(occupant)
      }
    }
  }

  Crowd { pair, others: others.sorted(), columns: reached.keys().sorted() }
}
