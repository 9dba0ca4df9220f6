// Compares the planner, and so the search, with trying every possible assignment.
import random
import ./column_map { ColumnMap }
import ./fields { Field }
import ./layout { Column }
import ./planner
import ./samples { columns, random_field, random_shape }

// The model's own version of which column can hold which field.
fn holds(column: Column, field: Field) -> Bool {
  match (column.shape, field.shape) {
    (:text(room), :text(width)) | (:text(room), :number(width)) => width <= room
    (:number(room), :number(width)) => width <= room
    (:text(room), :date) => room >= 10
    (:text(_), :flag) | (:date, :date) | (:flag, :flag) => true
    else => false
  }
}

fn can_all_fit(spare: [Column], placed: [(Field, Int)], waiting: [Field]) -> Bool {
  field = waiting.first() else return true
  for at, column in spare {
    is_clear = placed.all(((other, used)) => {
      used != at or other.applies.all(pair => not field.applies.has(pair))
    })

    if holds(column, field) and is_clear {
      if can_all_fit(spare, placed + [(field, at)], waiting[1..]) { return true }
    }
  }

  false
}

test "a field is left out only if no assignment has room for it, and its reason is true" (
  seed: u64,
) {
  var rng = random.new(seed)
  spare = columns(List.filled_by(2 + rng.below(3), _ => random_shape(edit rng, width: 12)))
  wanted = List.filled_by(12, at => random_field(edit rng, "f{at}"))
  published_count = rng.below(4)
  published = planner.plan(ColumnMap([]), spare, wanted[..published_count]).map
  pinned = published.entries.map(entry => (entry.field, Int(entry.column)))

  made = planner.plan(published, spare, wanted)
  var accepted = List<Field>()
  for field in wanted {
    if published.has(field.name) { continue }
    fits = can_all_fit(spare, pinned, accepted + [field])
    expect made.map.has(field.name) == fits
    if fits {
      accepted.push(field)
      continue
    }

    misfit = made.misfits.first_where(each => each.field == field) else panic("it isn't explained")
    match misfit.reason {
      :no_column => expect not can_all_fit(spare, [], [field])
      :held => expect can_all_fit(spare, [], [field]) and not can_all_fit(spare, pinned, [field])
      :crowded(shortage) => {
        crowd = accepted.filter(other => shortage.others.has(other.name)) + [field]
        expect crowd.size == shortage.columns.size + 1
        expect crowd.all(each => each.applies.has(shortage.pair))
        expect not can_all_fit(spare, pinned, crowd)
      }
      :tangled(names) => {
        others = accepted.filter(other => names.has(other.name))
        expect others.size == names.size and not can_all_fit(spare, pinned, others + [field])
      }
      :undecided => panic("the search gave up on a small input")
    }
  }
}
