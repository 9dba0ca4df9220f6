// Describes a plan for the person who runs the command.
import printf
import ./column_map { ColumnMap, Entry }
import ./fields { Field }
import ./layout
import ./planner { Misfit, Plan, Shortage }
import ./splitting

// The `published` map, from before any renames, says which of the entries are new or renamed.
// The plan's map starts with the same entries, in the same order.
pub fn describe(
  plan: Plan,
  published: ColumnMap,
  is_dry_run: Bool,
  may_split: Bool = false,
) -> Text {
  var lines = column_lines(plan.map, published)
  for misfit in plan.misfits {
    lines.push("")
    lines.append(explanation(misfit, plan.map, is_dry_run))
    if may_split and misfit.reason is not :no_column {
      blocked = splitting.blocked_pairs(misfit.field, plan.map)
      lines.push("  Not split: no column is free on {layout.describe(blocked)}.")
    }
  }

  // The names come from the input files, so they mustn't be able to control a terminal.
  lines.map(line => printf.replace_control_chars(line) + "\n").join("")
}

fn column_lines(map: ColumnMap, published: ColumnMap) -> List<Text> {
  List.filled_by(map.columns.size, at => {
    var labels = List<Text>()
    for position, entry in map.entries {
      if entry.column == at {
        labels.push(label(entry, map, published.entries.get(position)))
      }
    }

    occupants = if labels.is_empty() { "unused" } else { labels.join(", ") }
    "{map.columns[at].name} {map.columns[at].shape.describe()}: {occupants}"
  })
}

// `published` is the entry as the published map has it, unless it's new.
fn label(entry: Entry, map: ColumnMap, published: read Entry?) -> Text {
  (name, applies) = (entry.field.name, entry.field.applies)
  if applies.is_empty() {
    is_in_use =
      map.entries.any(other => other.field.name == name and not other.field.applies.is_empty())
    return if is_in_use { "{name} (reserved)" } else { "{name} (removed)" }
  }

  shown = if map.is_split(name) { "{name} [{layout.describe(applies)}]" } else { name }
  was = published?.field.name else return "{shown} (new)"
  if was == name { shown } else { "{shown} (was {was})" }
}

// Gives the reason, and then what is in the way in each column that could carry the field.
fn explanation(misfit: Misfit, map: ColumnMap, is_dry_run: Bool) -> List<Text> {
  field = misfit.field
  var lines: List<Text> = [
    "Left out: {field.name}, {field.shape.describe()}",
    "  {reason(misfit, map, is_dry_run)}",
  ]
  for at, column in map.columns {
    if not column.shape.can_carry(field.shape) { continue }
    obstacles = map.entries.filter_map(other => {
      if other.column == at { obstacle(other, field) } else { none }
    })

    lines.push("  {column.name}: {obstacles.join("; ")}")
  }

  lines
}

fn reason(misfit: Misfit, map: ColumnMap, is_dry_run: Bool) -> Text {
  match misfit.reason {
    :no_column => "No spare column can carry it. {widest_hint(misfit.field, map)}"
    :held => "Published fields, which can't move, are in every column that can carry it."
    :crowded(shortage) => describe_shortage(shortage, map)
    :tangled(others) => "No arrangement has room for it as well as {others.join(", ")}."
    :undecided if is_dry_run => "The search gave up, so it may still fit. Try a larger --effort."
    :undecided => "The search gave up, so it might have fit. Now that the other fields are "
      + "published, they can't move to make room."
  }
}

fn describe_shortage(shortage: Shortage, map: ColumnMap) -> Text {
  columns = shortage.columns.map(at => map.columns[at].name)
  "On {shortage.pair.text()} records, {shortage.others.size + 1} fields compete for "
    + "{columns.size.with_noun("column", "columns")} ({columns.join(", ")}): "
    + "this one and {shortage.others.join(", ")}."
}

fn widest_hint(field: Field, map: ColumnMap) -> Text {
  candidates = map.columns.filter(column => column.shape.takes_type_of(field.shape))
  widest = candidates.max_by(column => column.shape.width()) else return "None takes its type."

  "The widest that takes its type is {widest.name}, {widest.shape.describe()}."
}

fn obstacle(other: Entry, field: Field) -> Text? {
  meeting = other.field.applies.intersection(field.applies)
  if not meeting.is_empty() {
    return "meets {other.field.name} on {layout.describe(meeting)}"
  }

  reserved = other.held.intersection(field.applies)
  if reserved.is_empty() { return none }
  "older maps have {other.field.name} there on {layout.describe(reserved)}"
}
