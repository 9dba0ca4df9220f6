// A tabu search for a way to seat one more field. It starts from the arrangement that's there, and
// lets each waiting field push others out. That finds room in large maps where the exhaustive
// search runs out of steps, but it can never show that there's none.
import random { Rng }
import ./seating { Seating }

// A field that's pushed out is banned from that column for a step for each waiting field, and a
// random few more. On tightly packed maps, 6 found room more often than 3, 10, 20 or 50.
const ban_spread = 6

data Move { field: Size, column: Size }

// Changes the board only if it finds room for the newcomer and for all that are seated.
pub fn make_room(edit board: Seating, newcomer: Size, steps: Int) -> Bool {
  // The seed is fixed, so that a dry run shows the same map as the real one.
  var rng = random.new(newcomer), waiting: List<Size> = [newcomer]
  var banned_until = List.filled(board.seats.size, List.filled(board.puzzle.column_count, 0))
  before = copy board.seats
  for step in 0..steps {
    move = best_move(
      board,
      waiting,
      edit rng,
      (field, column) => banned_until[field][column] > step,
    ) else continue

    for rival in board.rivals_in(move.field, move.column) {
      board.unseat(rival)
      waiting.push(rival)
      banned_until[rival][move.column] = step + waiting.size + rng.below(ban_spread)
    }

    board.seat(move.field, move.column)
    waiting.retain(field => field != move.field)
    if waiting.is_empty() { return true }
  }

  board.reseat(before)
  false
}

// Chooses at random among the moves that push the fewest fields out.
fn best_move(
  board: Seating,
  waiting: [Size],
  edit rng: Rng,
  is_banned: fn(Size, Size) -> Bool,
) -> Move? {
  var best = List<Move>(), fewest = Int.max_value()
  for field in waiting {
    for column in board.puzzle.options[field] {
      pushed_out = board.blocker_count(field, column)
      if pushed_out > fewest or is_banned(field, column) { continue }
      if pushed_out < fewest { best.clear() }
      fewest = pushed_out
      best.push(Move { field, column })
    }
  }

  rng.choice(best)
}
