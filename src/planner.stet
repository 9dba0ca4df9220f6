// Decides which column each field goes in, and which fields won't fit.
import ./carrying
import ./column_map { ColumnMap, Entry, extends }
import ./crowding
import ./fields { Field }
import ./history
import ./layout { Column, Pair }
import ./repair
import ./search
import ./seating { Puzzle, Seating }
import ./splitting

pub data Plan { map: ColumnMap, misfits: List<Misfit> }
pub data Misfit { field: Field, reason: Reason }

pub fn Plan.left_out(self) -> Set<Text> {
  claim result.is_empty() == @misfits.is_empty()
  claim every name in result {
    any misfit in @misfits { misfit.field.name == name }
  }

  var names = Set<Text>()
  for misfit in @misfits { names.add(misfit.field.name) }
  names
}

// Why a field doesn't fit whole.
pub type Reason =
  | no_column            // None of the columns can carry its type and width.
  | held                 // Published fields that it would meet are in all those that can.
  | crowded(Shortage)    // One record has more fields than there are columns for them.
  | tangled(List<Text>)  // However these earlier fields are arranged, they leave it no room.
  | undecided            // The search ran out of steps, so there may be room.

// The misfit and the `others` all apply on `pair`, and can use only `columns`, by position.
pub data Shortage { pair: Pair, others: List<Text>, columns: List<Size> }

// The most steps that each of the two searches takes for one field. This is graph coloring, so with
// no limit some inputs would never finish.
pub type Effort = Int where it >= 1
pub const default_effort: Effort = 20_000

type Outcome = seated(Size) | left_out(Reason)

// Published fields stay where they are, and are placed on their new pairs before any other field
// is.
pub fn plan(
  published: ColumnMap,
  columns: [Column],
  wanted: [Field],
  effort: Effort = default_effort,
  may_split: Bool = false,
) -> Plan {
  proved require fields.has_distinct_names(wanted) and fields.each_applies(wanted)
  claim if carrying.can_stay(published, columns, wanted) { succeeds }
  claim if succeeds { history.is_kept(published, result.map) }
  claim if succeeds { carrying.adds_only(wanted, published, result.map) }

  // The map has the columns and the fields as they're defined now.
  claim if succeeds {
    result.map.columns == columns
      and every entry in result.map.entries { carrying.is_current(entry, wanted) }
  }

  // A field that's placed has a column on each of its pairs.
  claim if succeeds {
    every field in wanted { carrying.is_complete(field, result.map.entries) }
  }

  // Unless it may split, the only new entries are of whole new fields.
  claim if succeeds and not may_split {
    every at in published.entries.size..result.map.entries.size {
      entry = result.map.entries[at]
      not published.has(entry.field.name) and any field in wanted { identical(entry.field, field) }
    }
  }

  // If it may, a field is left out only if it has a pair on which no column is free.
  claim if succeeds and may_split {
    every misfit in result.misfits { has_no_room(misfit.field, result.map) }
  }

  claim if succeeds {
    every misfit in result.misfits {
      any field in wanted { identical(misfit.field, field) }
    }
  }

  // Two fields that the fields file lets meet on a pair are never in one column there.
  claim if succeeds {
    every a in wanted, b in wanted, of_a in result.map.entries, of_b in result.map.entries {
      if of_a.field.name == a.name and of_b.field.name == b.name and of_a.column == of_b.column {
        a.name == b.name or not of_a.field.applies.has_any(of_b.field.applies)
      }
    }
  }

  // Both searches get just the steps that were asked for.
  claim before search.make_room(_, _, steps) { steps == effort }
  claim before repair.make_room(_, _, steps) { steps == effort }

  // No field goes missing in silence. No field that's in the map is reported as left out, which
  // would excuse it from being read back.
  claim if succeeds { result.accounts_for(wanted) }

  kept = carrying.carry_over(published, columns, wanted, may_split)
  whole = place_whole(kept, wanted, effort)
  prove every field in wanted { carrying.is_complete(field, whole.map.entries) }
  if not may_split { return whole }
  split = split_misfits(whole)
  prove every field in wanted { carrying.is_complete(field, split.map.entries) }
  prove split.accounts_for(wanted)
  map = in_order(split.map, published.entries.size, wanted)

  // Sorting loses no entry, so it frees no column.
  prove every unsorted in split.map.entries {
    any entry in map.entries { identical(unsorted, entry) }
  }

  Plan { ..split, map }
}

spec fn Plan.accounts_for(self, wanted: [Field]) -> Bool {
  (every field in wanted { is_accounted_for(field.name, @map, @misfits) })
    and every misfit in @misfits, entry in @map.entries { misfit.field.name != entry.field.name }
}

spec fn is_accounted_for(name: Str, map: ColumnMap, misfits: [Misfit]) -> Bool {
  map.entries.any(entry => entry.field.name == name)
    or misfits.any(misfit => misfit.field.name == name)
}

spec fn has_no_room(field: Field, map: ColumnMap) -> Bool {
  any pair in field.applies { splitting.is_blocked(field, pair, map) }
}

spec fn are_distinct(misfits: [Misfit]) -> Bool {
  every i in 0..misfits.size, j in 0..i { misfits[i].field.name != misfits[j].field.name }
}

// Places the fields that the map doesn't have yet. They're taken in order, and one is left out if
// it doesn't fit beside those that were taken before it, however they're arranged.
fn place_whole(kept: ColumnMap, wanted: [Field], effort: Effort) -> Plan {
  proved require fields.has_distinct_names(wanted)
  claim extends(kept, result.map) and result.accounts_for(wanted) and are_distinct(result.misfits)
  claim every misfit in result.misfits {
    any field in wanted { identical(misfit.field, field) }
  }

  claim every at in kept.entries.size..result.map.entries.size {
    entry = result.map.entries[at]
    not kept.has(entry.field.name) and any field in wanted { is_whole(entry, field) }
  }

  var map = copy kept, misfits = List<Misfit>()
  unplaced = wanted.filter(field => not kept.has(field.name))
  prove fields.has_distinct_names(unplaced)
  outcomes = arrange(map, unplaced, effort)
  for at, field in unplaced {
    invariant every done in unplaced[..at] { is_accounted_for(done.name, map, misfits) }
    invariant every next in unplaced[at..] { not is_accounted_for(next.name, map, misfits) }

    match outcomes[at] {
      :seated(column) => map.place(Entry(field, column)) catch e {
        panic("the search broke a rule: {e.message}")
      }
      :left_out(reason) => misfits.push(Misfit { field, reason })
    }
  }

  Plan { map, misfits }
}

spec fn is_whole(entry: Entry, field: Field) -> Bool {
  identical(entry.field, field)
    and identical(entry.held, field.applies)
    and entry.former_names.is_empty()
}

// This comes last, so it only uses the room that the whole fields have left.
fn split_misfits(whole: Plan) -> Plan {
  claim extends(whole.map, result.map)
  claim every misfit in result.misfits { has_no_room(misfit.field, result.map) }
  claim if are_distinct(whole.misfits) {
    are_sorted_out(whole, whole.misfits, result.map, result.misfits)
  }

  var map = copy whole.map, misfits = List<Misfit>()
  for at, misfit in whole.misfits {
    invariant if are_distinct(whole.misfits) {
      are_sorted_out(whole, whole.misfits[..at], map, misfits)
    }

    if not splitting.split(edit map, misfit.field) { misfits.push(misfit) }
  }

  Plan { map, misfits }
}

// Each field that was `tried` either has a column on all of its pairs, or is still `left` out and
// has gained no entry.
spec fn are_sorted_out(whole: Plan, tried: [Misfit], map: ColumnMap, left: [Misfit]) -> Bool {
  (every misfit in left {
    any each in tried { identical(each.field, misfit.field) }
  })
    and (every each in tried, pair in each.field.applies {
      column_map.is_held(map.entries, each.field.name, pair)
        or any misfit in left { misfit.field.name == each.field.name }
    })
    and every at in whole.map.entries.size..map.entries.size {
      (any each in tried { splitting.is_part(map.entries[at], each.field) })
        and every misfit in left { misfit.field.name != map.entries[at].field.name }
    }
}

// Puts the new entries, which follow the published ones, in the order of their fields.
fn in_order(map: ColumnMap, published_count: Size, wanted: [Field]) -> ColumnMap {
  require published_count <= map.entries.size
  claim result.columns == map.columns and published_count <= result.entries.size
  claim every at in 0..published_count { identical(result.entries[at], map.entries[at]) }
  claim every entry in result.entries {
    any unsorted in map.entries { identical(unsorted, entry) }
  }

  claim every unsorted in map.entries, field in wanted {
    if unsorted.field.name == field.name {
      any entry in result.entries { identical(unsorted, entry) }
    }
  }

  added = map.entries[published_count..]
  sorted = wanted.flat_map(field => added.filter(entry => entry.field.name == field.name))
  ColumnMap.of(map.columns, map.entries[..published_count] + sorted) catch e {
    panic("a map's rules don't depend on its order: {e.message}")
  }
}

// Proposes a column for each field. The map checks each one, so nothing here can make fields clash.
fn arrange(taken: ColumnMap, unplaced: [Field], effort: Effort) -> List<Outcome> {
  puzzle = Puzzle(taken, unplaced)
  var board = Seating(puzzle), reasons = List<Reason?>()
  for at, field in unplaced {
    can_be_carried = taken.columns.any(column => column.shape.can_carry(field.shape))
    reasons.push(if can_be_carried { admit(edit board, at, unplaced, effort) } else { :no_column })
  }

  // Moving fields about may have made room for one that was given up on, or freed a better column
  // for one that's seated. This ends, since no field ever moves to a worse column.
  loop {
    for at, reason in reasons {
      if reason is some(:undecided) and board.seats[at] is none { _ = board.seat_if_free(at) }
    }

    if not board.move_to_better_columns() { break }
  }

  List.filled_by(unplaced.size, at => match board.seats[at] {
    some(column) => Outcome.seated(column)
    none => Outcome.left_out(reasons[at] else panic("a field that unsorted admitted keeps a seat"))
  })
}

// Seats the field, moving others if it has to, or says why not.
fn admit(edit board: Seating, field: Size, unplaced: [Field], effort: Effort) -> Reason? {
  if board.puzzle.options[field].is_empty() { return :held }
  if board.seat_if_free(field) { return none }
  if crowding.find(board, field, unplaced) is some(crowd) {
    others = crowd.others.map(other => unplaced[other].name)
    return :crowded(Shortage { pair: crowd.pair, others, columns: crowd.columns })
  }

  match search.make_room(edit board, field, effort) {
    :found => none
    :impossible(others) => :tangled(others.map(other => unplaced[other].name))
    :out_of_steps => if repair.make_room(edit board, field, effort) { none } else { :undecided }
  }
}

// Allowing splits never moves or leaves out a field that would have been placed without them.
pub proof fn splitting_spoils_nothing(
  published: ColumnMap,
  columns: [Column],
  wanted: [Field],
  effort: Effort,
) {
  require fields.has_distinct_names(wanted) and fields.each_applies(wanted)
  claim if plan(published, columns, wanted, effort, may_split: false) returns whole {
    if plan(published, columns, wanted, effort, may_split: true) returns split {
      every entry in whole.map.entries {
        any same in split.map.entries { identical(same, entry) }
      }
    }
  }

  carrying.splits_only_if_needed(published, columns, wanted)
}
