// Compares many releases of a client's map with a slow model of how fields are renamed, placed
// and split. The model goes one pair at a time, and asks the planner only where whole new fields
// go.
import random { Rng }
import ./column_map { ColumnMap, Entry }
import ./fields { Field, Rename }
import ./layout { Column, Pair }
import ./map_file
import ./planner { Plan }
import ./renaming
import ./report
import ./samples { columns, pairs_in, random_pairs, random_shape }

data ModelEntry { name: Text, column: Size }

// `owners` says whose each column is on each pair, in use or reserved. `heirs` has each name
// that a field has given up, with what that field is called now.
data Model {
  columns: List<Column>,
  entries: List<ModelEntry> = [],
  owners: Map<(Size, Pair), Text> = Map(),
  heirs: Map<Text, Text> = Map(),
}

fn Model.knows(self, name: Str) -> Bool { @entries.any(entry => entry.name == name) }

// Returns the same release under its new names, or none if they're refused.
fn Model.renamed(self, wanted: [Field], renames: [Rename]) -> Model? {
  var model = copy self
  for rename in renames {
    if wanted.any(field => field.name == rename.was) { return none }
    if not @knows(rename.was) {
      if @heirs.get(rename.was) is some(heir) and heir != rename.name { return none }
      continue
    }

    if @knows(rename.name) or not model.knows(rename.was) { return none }
    for edit entry in model.entries {
      if entry.name == rename.was { entry.name = rename.name }
    }

    for place, owner in @owners {
      if owner == rename.was { model.owners[place] = rename.name }
    }

    for name, heir in @heirs {
      if heir == rename.was { model.heirs[name] = rename.name }
    }

    model.heirs[rename.was] = rename.name
  }

  is_reused = wanted.any(field => model.heirs.get(field.name) is some(heir) and heir != field.name)
  if is_reused { none } else { model }
}

fn Model.column_of(self, name: Str, pair: Pair) -> Size? {
  for (column, held), owner in @owners {
    if owner == name and held == pair { return column }
  }

  none
}

fn Model.is_free(self, field: Field, column: Size, pair: Pair) -> Bool {
  @columns[column].shape.can_carry(field.shape) and not @owners.has((column, pair))
}

fn Model.unplaced(self, field: Field) -> List<Pair> {
  field.applies.keys().filter(pair => @column_of(field.name, pair) is none)
}

fn Model.blocked(self, field: Field) -> List<Pair> {
  @unplaced(field).filter(pair => not any at in 0..@columns.size { @is_free(field, at, pair) })
}

fn Model.give(edit self, field: Field, column: Size, pairs: [Pair]) {
  @entries.push_unique(ModelEntry { name: field.name, column })
  for pair in pairs { @owners[(column, pair)] = field.name }
}

fn Model.split(edit self, field: Field) {
  while not @unplaced(field).is_empty() {
    var offers = List<(Size, List<Pair>)>()
    for at in 0..@columns.size {
      offers.push((at, @unplaced(field).filter(pair => @is_free(field, at, pair))))
    }

    // Each sort keeps the order of ties, so the last one counts most.
    offers.sort_by(((at, _)) => @columns[at].shape.width())
    offers.sort_by(((at, _)) => @columns[at].shape is :text(_))
    offers.sort_by(((_, pairs)) => -pairs.size)
    @give(field, offers[0].0, offers[0].1)
  }
}

// Returns the next release, or none if it's refused.
fn Model.next(self, wanted: [Field], may_split: Bool) -> Model? {
  var model = copy self
  for field in wanted {
    for pair in field.applies {
      if model.column_of(field.name, pair) is some(column) {
        if not @columns[column].shape.can_carry(field.shape) { return none }
        continue
      }

      for column in 0..@columns.size {
        if @entries.has(ModelEntry { name: field.name, column })
            and model.is_free(field, column, pair) {
          model.give(field, column, [pair])
          break
        }
      }
    }
  }

  for field in wanted {
    if not @knows(field.name) or model.unplaced(field).is_empty() { continue }
    if not may_split or not model.blocked(field).is_empty() { return none }
    model.split(field)
  }

  whole = planner.plan(model.as_map(wanted), @columns, wanted).map
  for field in wanted {
    if @knows(field.name) { continue }
    entry = whole.entries.first_where(each => each.field.name == field.name) else continue
    model.give(field, entry.column, field.applies.keys())
  }

  for field in wanted {
    if may_split and model.blocked(field).is_empty() { model.split(field) }
  }

  model.entries[@entries.size..].sort_by(entry => {
    (wanted.find_where(field => field.name == entry.name) else panic("it was placed"), entry.column)
  })

  model
}

fn Model.as_map(self, wanted: [Field]) -> ColumnMap {
  ColumnMap.of(@columns, @entries.map(entry => {
    field = wanted.first_where(each => each.name == entry.name)
      else Field { name: entry.name, shape: :flag, applies: Set() }
    held = pairs_in(random_pairs).filter(pair => @column_of(entry.name, pair) == entry.column)
    applies = field.applies.filter(pair => held.has(pair))
    Entry { field: Field { ..field, applies }, column: entry.column, held }
  }))
}

fn listed(pairs: [Pair]) -> Text { pairs.map(pair => "{pair.kind}/{pair.status}").join(", ") }

fn Model.label(self, entry: ModelEntry, wanted: [Field], renames: [Rename], before: Model) -> Text {
  field = wanted.first_where(each => each.name == entry.name) else return "{entry.name} (removed)"
  pairs = field.applies.keys().filter(pair => @column_of(entry.name, pair) == entry.column)
  if pairs.is_empty() { return "{entry.name} (reserved)" }
  has_several = @entries.count(other => other.name == entry.name) > 1
  rename = renames.first_where(each => each.name == entry.name and before.knows(each.was))
  was = rename?.was else entry.name
  "{entry.name}"
    + (if has_several { " [{listed(pairs)}]" } else { "" })
    + if not before.entries.has(ModelEntry { ..entry, name: was }) {
      " (new)"
    } else if rename is none {
      ""
    } else {
      " (was {was})"
    }
}

// The report's lines, apart from why a field doesn't fit whole.
fn Model.lines(
  self,
  wanted: [Field],
  renames: [Rename],
  before: Model,
  may_split: Bool,
) -> List<Text> {
  var lines = List<Text>()
  for at, column in @columns {
    labels = @entries
      .filter(entry => entry.column == at)
      .map(entry => @label(entry, wanted, renames, before))
    occupants = if labels.is_empty() { "unused" } else { labels.join(", ") }
    lines.push("{column.name} {column.shape.describe()}: {occupants}")
  }

  for field in wanted {
    if @knows(field.name) { continue }
    lines.push("Left out: {field.name}, {field.shape.describe()}")
    if may_split and @columns.any(column => column.shape.can_carry(field.shape)) {
      lines.push("  Not split: no column is free on {listed(@blocked(field))}.")
    }
  }

  lines
}

// Removes a field now and then, adds or redefines a few, and changes their order.
fn revised(edit rng: Rng, take wanted: List<Field>) -> List<Field> {
  removed = "f{rng.below(16)}"
  wanted.retain(field => field.name != removed)
  for _ in 0..=rng.below(3) {
    name = "f{rng.below(12)}"
    var shape = random_shape(edit rng, width: 10)
    if wanted.first_where(field => field.name == name) is some(known) and rng.below(4) > 0 {
      shape = known.shape
    }

    sure = pairs_in(random_pairs).keys()[rng.below(8)]
    applies = pairs_in(random_pairs).filter(pair => pair == sure or rng.below(5) == 0)
    wanted.retain(field => field.name != name)
    wanted.push(Field { name, shape, applies })
  }

  rng.shuffle(edit wanted)
  wanted
}

// Renames some of the fields, and now and then has one give any name at all as its previous one.
fn rename_some(edit rng: Rng, edit wanted: List<Field>) -> List<Rename> {
  var renames = List<Rename>()
  for at in 0..wanted.size {
    (name, other) = (copy wanted[at].name, "f{rng.below(30)}")
    if rng.below(5) == 0 and not wanted.any(field => field.name == other) {
      wanted[at].name = other
      renames.push(Rename { name: other, was: name })
    } else if rng.below(12) == 0 and other != name {
      renames.push(Rename { name, was: other })
    }
  }

  renames
}

fn try_plan(
  published: ColumnMap,
  spare: [Column],
  wanted: [Field],
  renames: [Rename],
  may_split: Bool,
) -> Plan? {
  renamed = renaming.parse_and_apply(published, wanted, renames) catch _ { return none }
  planner.plan(renamed, spare, wanted, may_split: may_split) catch _ { none }
}

fn places(map: ColumnMap) -> Set<(Text, Size, Pair, Bool)> {
  Set.of(map.entries.flat_map(entry => {
    entry.held.map(pair => (entry.field.name, entry.column, pair, entry.field.applies.has(pair)))
  }))
}

test "over many releases, fields are placed, split and reported as the model says" (seed: u64) {
  expect_releases_match(seed, has_renames: false)
}

test "over many releases, fields are renamed as the model says" (seed: u64) {
  expect_releases_match(seed, has_renames: true)
}

fn expect_releases_match(seed: u64, has_renames: Bool) {
  var rng = random.new(seed), last_wanted = List<Field>(), published = ColumnMap([])
  spare = columns(List.filled_by(3 + rng.below(3), _ => random_shape(edit rng, 10 + rng.below(2))))
  var before = Model { columns: spare }
  for _ in 0..16 {
    var wanted = revised(edit rng, last_wanted)
    may_split = rng.below(3) > 0
    renames = if has_renames { rename_some(edit rng, edit wanted) } else { [] }
    outcome = try_plan(published, spare, wanted, renames, may_split)
    model = before.renamed(wanted, renames)?.next(wanted, may_split) else {
      expect outcome is none
      continue
    }

    made = outcome else panic("the plan was refused")
    expect places(made.map) == places(model.as_map(wanted))
    lines = report.describe(made, published, false, may_split).lines().map(line => "{line}")
    expect lines.filter(
      line => line.starts_with("C") or line.starts_with("Left") or line.starts_with("  Not")
    ) == model.lines(wanted, renames, before, may_split)

    // Allowing splits never moves or leaves out a field.
    if try_plan(published, spare, wanted, renames, may_split: false) is some(whole) {
      expect whole.map.entries.all(entry => made.map.entries.has(entry))
    }

    saved = map_file.encode(made.map)
    (last_wanted, before, published) = (wanted, model, map_file.parse(saved))

    // A second run is accepted, and saves the same map.
    again = try_plan(published, spare, wanted, renames, may_split)
    expect again is some(same) and map_file.encode(same.map) == saved
  }
}
