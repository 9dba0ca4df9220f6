// Compares many releases of a client's map with a slow model of how fields are placed and split.
// The model goes one pair at a time, and asks the planner only where whole new fields go.
import random { Rng }
import ./column_map { ColumnMap, Placement }
import ./fields { Field }
import ./layout { Column, Situation }
import ./map_file
import ./planner { Plan }
import ./report
import ./samples { columns, random_shape, random_situations, scope }

data Entry { name: Text, column: Size }

// `owners` says whose each column is on each pair, in use or reserved.
data Model {
  columns: List<Column>,
  entries: List<Entry> = [],
  owners: Map<(Size, Situation), Text> = Map(),
}

fn Model.column_of(self, name: Str, pair: Situation) -> Size? {
  for (column, held), owner in @owners {
    if owner == name and held == pair { return column }
  }

  none
}

fn Model.is_free(self, field: Field, column: Size, pair: Situation) -> Bool {
  @columns[column].shape.can_carry(field.shape) and not @owners.has((column, pair))
}

fn Model.unplaced(self, field: Field) -> List<Situation> {
  field.applies.keys().filter(pair => @column_of(field.name, pair) is none)
}

fn Model.blocked(self, field: Field) -> List<Situation> {
  @unplaced(field).filter(pair => not any at in 0..@columns.size { @is_free(field, at, pair) })
}

fn Model.has(self, field: Field) -> Bool { @entries.any(entry => entry.name == field.name) }

fn Model.give(edit self, field: Field, column: Size, pairs: [Situation]) {
  @entries.push_unique(Entry { name: field.name, column })
  for pair in pairs { @owners[(column, pair)] = field.name }
}

fn Model.split(edit self, field: Field) {
  while not @unplaced(field).is_empty() {
    var offers = List<(Size, List<Situation>)>()
    for at in 0..@columns.size {
      offers.push((at, @unplaced(field).filter(pair => @is_free(field, at, pair))))
    }

    // Each sort keeps the order of ties, so the last one counts most.
    offers.sort_by(((at, _)) => @columns[at].shape.width())
    offers.sort_by(((at, _)) => @columns[at].shape is :text(_))
    offers.sort_by(((_, pairs)) => -pairs.size)
    @give(field, offers[0].0, offers[0].1)
  }
}

// Returns the next release, or none if it's refused.
fn Model.next(self, wanted: [Field], may_split: Bool) -> Model? {
  var model = copy self
  for field in wanted {
    for pair in field.applies {
      if model.column_of(field.name, pair) is some(column) {
        if not @columns[column].shape.can_carry(field.shape) { return none }
        continue
      }

      for column in 0..@columns.size {
        if @entries.has(Entry { name: field.name, column }) and model.is_free(field, column, pair) {
          model.give(field, column, [pair])
          break
        }
      }
    }
  }

  for field in wanted {
    if not @has(field) or model.unplaced(field).is_empty() { continue }
    if not may_split or not model.blocked(field).is_empty() { return none }
    model.split(field)
  }

  whole = planner.plan(model.as_map(wanted), @columns, wanted).map
  for field in wanted {
    if not @has(field) and whole.find(field.name) is some(placement) {
      model.give(field, placement.column, field.applies.keys())
    }
  }

  for field in wanted {
    if may_split and model.blocked(field).is_empty() { model.split(field) }
  }

  model.entries[@entries.size..].sort_by(entry => {
    (wanted.find_where(field => field.name == entry.name) else panic("it was placed"), entry.column)
  })

  model
}

fn Model.as_map(self, wanted: [Field]) -> ColumnMap {
  ColumnMap.of(@columns, @entries.map(entry => {
    field = wanted.first_where(each => each.name == entry.name)
      else Field { name: entry.name, shape: :flag, applies: Set() }
    held = scope(random_situations).filter(pair => @column_of(entry.name, pair) == entry.column)
    applies = field.applies.filter(pair => held.has(pair))
    Placement { field: Field { ..field, applies }, column: entry.column, held }
  }))
}

fn listed(pairs: [Situation]) -> Text { pairs.map(pair => "{pair.kind}/{pair.status}").join(", ") }

fn Model.label(self, entry: Entry, wanted: [Field], before: Model) -> Text {
  field = wanted.first_where(each => each.name == entry.name) else return "{entry.name} (removed)"
  pairs = field.applies.keys().filter(pair => @column_of(entry.name, pair) == entry.column)
  if pairs.is_empty() { return "{entry.name} (reserved)" }
  has_several = @entries.count(other => other.name == entry.name) > 1
  "{entry.name}"
    + (if has_several { " [{listed(pairs)}]" } else { "" })
    + (if before.entries.has(entry) { "" } else { " (new)" })
}

// The report's lines, apart from why a field doesn't fit whole.
fn Model.lines(self, wanted: [Field], before: Model, may_split: Bool) -> List<Text> {
  var lines = List<Text>()
  for at, column in @columns {
    labels =
      @entries.filter(entry => entry.column == at).map(entry => @label(entry, wanted, before))
    occupants = if labels.is_empty() { "unused" } else { labels.join(", ") }
    lines.push("{column.name} {column.shape.describe()}: {occupants}")
  }

  for field in wanted {
    if @has(field) { continue }
    lines.push("Left out: {field.name}, {field.shape.describe()}")
    if may_split and @columns.any(column => column.shape.can_carry(field.shape)) {
      lines.push("  Not split: no column is free on {listed(@blocked(field))}.")
    }
  }

  lines
}

// Removes a field now and then, adds or redefines a few, and changes their order.
fn revised(edit rng: Rng, take wanted: List<Field>) -> List<Field> {
  removed = "f{rng.below(16)}"
  wanted.retain(field => field.name != removed)
  for _ in 0..=rng.below(3) {
    name = "f{rng.below(12)}"
    var shape = random_shape(edit rng, width: 10)
    if wanted.first_where(field => field.name == name) is some(was) and rng.below(4) > 0 {
      shape = was.shape
    }

    sure = scope(random_situations).keys()[rng.below(8)]
    applies = scope(random_situations).filter(pair => pair == sure or rng.below(5) == 0)
    wanted.retain(field => field.name != name)
    wanted.push(Field { name, shape, applies })
  }

  rng.shuffle(edit wanted)
  wanted
}

fn try_plan(previous: ColumnMap, spare: [Column], wanted: [Field], may_split: Bool) -> Plan? {
  planner.plan(previous, spare, wanted, may_split: may_split) catch _ { none }
}

fn places(map: ColumnMap) -> Set<(Text, Size, Situation, Bool)> {
  Set.of(map.placements.flat_map(entry => {
    entry.held.map(pair => (entry.field.name, entry.column, pair, entry.field.applies.has(pair)))
  }))
}

test "over many releases, fields are placed, split and reported as the model says" (seed: u64) {
  var rng = random.new(seed), last_wanted = List<Field>(), previous = ColumnMap([])
  spare = columns(List.filled_by(3 + rng.below(3), _ => random_shape(edit rng, 10 + rng.below(2))))
  var before = Model { columns: spare }
  for _ in 0..16 {
    (wanted, may_split) = (revised(edit rng, last_wanted), rng.below(3) > 0)
    outcome = try_plan(previous, spare, wanted, may_split)
    model = before.next(wanted, may_split) else {
      expect outcome is none
      continue
    }

    made = outcome else panic("the plan was refused")
    expect places(made.map) == places(model.as_map(wanted))
    lines = report.describe(made, previous, false, may_split).lines().map(line => "{line}")
    expect lines.filter(
      line => line.starts_with("C") or line.starts_with("Left") or line.starts_with("  Not")
    ) == model.lines(wanted, before, may_split)

    // Allowing splits never moves or leaves out a field.
    if try_plan(previous, spare, wanted, may_split: false) is some(whole) {
      expect whole.map.placements.all(entry => made.map.placements.has(entry))
    }

    (last_wanted, before, previous) = (wanted, model, map_file.parse(map_file.encode(made.map)))
  }
}
