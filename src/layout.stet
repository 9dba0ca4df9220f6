// The vendor's layout: the kinds of record with their statuses, and the spare columns.
import json { Json }
import ./refusal { Refusal }
import ./shapes { Shape, TypeName, Width }

pub type Name = Text where not it.is_empty(), "can't be empty"

// A record's kind and status, which together decide the fields that apply to it.
pub data Pair { kind: Text, status: Text }

pub Pair is Shown {
  fn text(self) -> Text { "{@kind}/{@status}" }
}

pub fn describe(pairs: Set<Pair>) -> Text { pairs.map(pair => pair.text()).join(", ") }

pub data Column { name: Name, shape: Shape }
pub data Layout { pairs: Set<Pair>, columns: List<Column> }

// Every record and every line of an export has these, besides its custom fields.
pub const fixed_columns: List<Text> = ["id", "kind", "status"]

pub data ColumnDefinition { name: Name, type_name: TypeName, width: Width? }
pub ColumnDefinition is Json { type_name as "type" }

data LayoutFile is Json { kinds: Map<Text, List<Text>>, columns: List<ColumnDefinition> }

pub fn Layout.parse(source: [u8]) -> Layout {
  file = json.decode_strict<LayoutFile>(source) catch e { fail Refusal { message: "{e}" } }
  Layout { pairs: pairs_of(file.kinds), columns: columns_of(file.columns) }
}

pub spec fn is_listed(pair: Pair, statuses_by_kind: Map<Text, List<Text>>) -> Bool {
  statuses_by_kind.get(pair.kind) is some(statuses) and statuses.has(pair.status)
}

pub fn pairs_of(statuses_by_kind: Map<Text, List<Text>>) -> Set<Pair> {
  claim every pair: Pair { result.has(pair) == is_listed(pair, statuses_by_kind) }

  var pairs = Set<Pair>()
  for kind, statuses in statuses_by_kind {
    invariant every pair: Pair {
      pairs.has(pair) == (is_listed(pair, statuses_by_kind) and not _rest.has(pair.kind))
    }

    spec before = pairs
    for at, status in statuses {
      invariant every pair: Pair {
        pairs.has(pair)
          == (before.has(pair) or (pair.kind == kind and statuses[..at].has(pair.status)))
      }

      pairs.add(Pair { kind, status })
    }
  }

  pairs
}

pub spec fn ColumnDefinition.defines(self, column: Column) -> Bool {
  column.name == @name
    and column.shape.type_name() == @type_name
    and column.shape.declared_width() == @width
}

pub spec fn has_distinct_names(columns: [Column]) -> Bool {
  every i in 0..columns.size, j in 0..i { columns[i].name != columns[j].name }
}

pub fn columns_of(definitions: [ColumnDefinition]) -> List<Column> {
  claim if succeeds { has_distinct_names(result) }
  claim if succeeds {
    result.size == definitions.size
      and every at, definition in definitions { definition.defines(result[at]) }
  }

  check_names("column", definitions.map(definition => definition.name))
  definitions.map(definition => Column {
    name: definition.name,
    shape: shape_of("column {definition.name}", definition.type_name, definition.width),
  })
}

// Refuses a name that's repeated, or that a fixed column has. `noun` says what they're names of.
pub fn check_names(noun: Str, names: [Text]) {
  claim if succeeds {
    every i in 0..names.size, j in 0..i { names[i] != names[j] }
  }

  var seen = Set.of(fixed_columns)
  for name in names {
    if not seen.add(name) {
      fail Refusal { message: "{noun} {name}: that name is already taken" }
    }
  }
}

pub fn shape_of(owner: Str, type_name: TypeName, width: Width?) -> Shape {
  Shape.of(type_name, width) else {
    problem = if width is none { "needs a width" } else { "can't have a width" }
    fail Refusal { message: "{owner}: the type {type_name} {problem}" }
  }
}
