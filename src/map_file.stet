// A column map as JSON, in the form that the Go module reads and writes.
import json { Json }
import ./column_map { ColumnMap, Entry }
import ./fields { Field }
import ./layout { Column, Name, Pair }
import ./refusal { Refusal }
import ./shapes { Shape, TypeName, Width }

// Go may write an empty list or map as null, which is none here.
data MapFile { columns: List<SavedColumn>, fields: List<SavedEntry>? }
MapFile is Json { is_saved = true }

// Go lets a date or a flag have any width, which means nothing.
data SavedColumn { name: Name, type_name: TypeName, width: Int? }
SavedColumn is Json { type_name as "type" }

type StatusesByKind = Map<Text, List<Text>?>

// `applies` and `reserved` list statuses by kind. The Go module skips `reserved`, which is where
// the field applied in an earlier map but doesn't now, and `formerly`, which is what earlier maps
// called it. With no width, it's as wide as its column.
data SavedEntry {
  name: Name,
  type_name: TypeName,
  width: Int?,
  column: Text,
  applies: StatusesByKind?,
  reserved: StatusesByKind?,
  formerly: List<Name>?,
}

SavedEntry is Json { type_name as "type" }

// The members that may be null, but not missing, which a MapFile can't tell apart.
data NeededMembers is Json { fields: List<NeededFieldMembers>?? }
data NeededFieldMembers is Json { applies: json.RawJson }

// The text is a map file that has just this map's columns and fields, in the same order.
pub spec fn is_file_of(text: [u8], map: ColumnMap) -> Bool {
  any file: MapFile {
    json.means_as_saved(json.unmarked(text), file) and file.lists(map)
  }
}

spec fn MapFile.lists(self, map: ColumnMap) -> Bool {
  saved_entries = @fields else []
  @columns.size == map.columns.size
    and saved_entries.size == map.entries.size
    and (every at, saved in @columns { saved.defines(map.columns[at]) })
    and every at, saved in saved_entries { saved.defines(map.entries[at], map.columns) }
}

spec fn SavedColumn.defines(self, column: Column) -> Bool {
  column.name == @name and is_shape(column.shape, @type_name, @width)
}

spec fn SavedEntry.defines(self, entry: Entry, columns: [Column]) -> Bool {
  entry.field.name == @name
    and entry.former_names == (@formerly else [])
    and columns.get(entry.column) is some(column)
    and column.name == @column
    and is_shape(entry.field.shape, @type_name, @width else column.shape.width())
    and every pair: Pair {
      entry.field.applies.has(pair) == is_listed(pair, @applies)
        and entry.held.has(pair) == @holds(pair)
    }
}

spec fn SavedEntry.holds(self, pair: Pair) -> Bool {
  is_listed(pair, @applies) or is_listed(pair, @reserved)
}

spec fn is_shape(shape: Shape, type_name: TypeName, width: Int?) -> Bool {
  shape.type_name() == type_name and if shape.declared_width() is some(size) { width == size }
}

spec fn is_listed(pair: Pair, listed: StatusesByKind?) -> Bool {
  listed is some(by_kind)
    and by_kind.get(pair.kind) is some(some(statuses))
    and statuses.has(pair.status)
}

// It has no null, and a width just where the type has one.
spec fn MapFile.is_in_todays_form(self) -> Bool {
  (every saved in @columns { (saved.width is not none) == saved.type_name.has_width() })
    and @fields is some(saved_entries)
    and every saved in saved_entries { saved.is_in_todays_form() }
}

spec fn SavedEntry.is_in_todays_form(self) -> Bool {
  (@width is not none) == @type_name.has_width()
    and @applies is some(applies)
    and has_no_null(applies)
    and if @reserved is some(reserved) { has_no_null(reserved) }
}

spec fn has_no_null(by_kind: StatusesByKind) -> Bool {
  every kind: Text { by_kind.get(kind) is not some(none) }
}

pub fn encode(map: ColumnMap) -> Text {
  claim is_file_of(result, map)
  claim any file: MapFile {
    json.means_as_saved(result, file) and file.is_in_todays_form()
  }

  file = MapFile {
    columns: map.columns.map(column => SavedColumn {
      name: column.name,
      type_name: column.shape.type_name(),
      width: column.shape.declared_width(),
    }),
    fields: map.entries.map(entry => SavedEntry.of(entry, map.columns)),
  }

  json.pretty(json.encode(file)) + "\n"
}

fn SavedEntry.of(entry: Entry, columns: [Column]) -> SavedEntry {
  claim result.defines(entry, columns) and result.is_in_todays_form()

  field = entry.field
  reserved = entry.held.difference(field.applies)
  SavedEntry {
    name: field.name,
    type_name: field.shape.type_name(),
    width: field.shape.declared_width(),
    column: columns[entry.column].name,
    applies: statuses_by_kind(field.applies),
    reserved: if reserved.is_empty() { none } else { statuses_by_kind(reserved) },
    formerly: if entry.former_names.is_empty() { none } else { entry.former_names },
  }
}

fn statuses_by_kind(pairs: Set<Pair>) -> StatusesByKind {
  claim every pair: Pair { is_listed(pair, result) == pairs.has(pair) }
  claim has_no_null(result)

  var by_kind = StatusesByKind()
  for pair in pairs {
    if edit by_kind.get(pair.kind) is some(some(statuses)) {
      statuses.push(pair.status)
    } else {
      by_kind[pair.kind] = some([pair.status])
    }
  }

  by_kind
}

fn pairs_of(listed: StatusesByKind?) -> Set<Pair> {
  claim every pair: Pair { result.has(pair) == is_listed(pair, listed) }

  given = listed else return Set()
  var by_kind = Map<Text, List<Text>>()
  for kind, statuses in given {
    invariant every pair: Pair {
      layout.is_listed(pair, by_kind) == (is_listed(pair, listed) and not _rest.has(pair.kind))
    }

    by_kind[kind] = statuses else []
  }

  layout.pairs_of(by_kind)
}

pub fn parse(source: [u8]) -> ColumnMap {
  claim if succeeds { is_file_of(source, result) }
  claim every other: ColumnMap {
    if succeeds and is_file_of(source, other) { is_same(result, other) }
  }

  file = json.decode_saved<MapFile>(source) catch e { fail Refusal { message: "{e}" } }
  check_needed_members(source)
  saved_entries = file.fields else []
  columns = columns_of(file.columns)
  var map = ColumnMap(columns)
  for at, saved in saved_entries {
    invariant map.entries.size == at and map.columns == columns
    invariant every done, entry in map.entries { saved_entries[done].defines(entry, columns) }

    map.place(saved.entry(columns))
  }

  prove every other: ColumnMap {
    if is_file_of(source, other) { file.lists(other) }
  } by {
    means_one_file(source, file, other)
  }

  prove every other: ColumnMap {
    if file.lists(other) { is_same(map, other) }
  } by {
    lists_one_map(file, map, other)
  }

  map
}

fn check_needed_members(source: [u8]) {
  members = json.decode<NeededMembers>(source) catch e { fail Refusal { message: "{e}" } }
  if members.fields is none { fail Refusal { message: `"fields": is needed` } }
}

// The next run loads the map that this one saved, and so knows all that was published.
pub proof fn loads_as_saved(map: ColumnMap) {
  claim if parse(encode(map)) returns loaded { is_same(loaded, map) }
}

spec fn is_same(a: ColumnMap, b: ColumnMap) -> Bool {
  a.columns == b.columns and a.entries == b.entries
}

proof fn means_one_file(source: [u8], file: MapFile, map: ColumnMap) {
  require every other: MapFile {
    if json.means_as_saved(json.unmarked(source), other) { json.is_copy(file, other) }
  }

  require is_file_of(source, map)
  claim file.lists(map)
}

proof fn lists_one_map(file: MapFile, a: ColumnMap, b: ColumnMap) {
  require file.lists(a) and file.lists(b) and layout.has_distinct_names(a.columns)
  claim is_same(a, b)

  prove every at, entry in a.entries { entry.held == b.entries[at].held }
}

fn columns_of(saved_columns: [SavedColumn]) -> List<Column> {
  claim if succeeds { layout.has_distinct_names(result) }
  claim if succeeds {
    result.size == saved_columns.size
      and every at, saved in saved_columns { saved.defines(result[at]) }
  }

  layout.columns_of(saved_columns.map(saved => layout.ColumnDefinition {
    name: saved.name,
    type_name: saved.type_name,
    width: width_of("column {saved.name}", saved.type_name, saved.width),
  }))
}

fn SavedEntry.entry(self, columns: [Column]) -> Entry {
  claim if succeeds { @defines(result, columns) }

  column = columns.find_where(each => each.name == @column)
    else fail Refusal { message: "field {@name}: the map has no column {@column}" }

  width = width_of("field {@name}", @type_name, @width else columns[column].shape.width())
  shape = layout.shape_of("field {@name}", @type_name, width)
  applies = pairs_of(@applies)
  held = applies.union(pairs_of(@reserved))
  field = Field { name: @name, shape, applies }
  Entry { field, column, held, former_names: @formerly else [] }
}

// Drops a date's or a flag's width.
fn width_of(owner: Str, type_name: TypeName, given: Int?) -> Width? {
  claim if succeeds and result is some(width) { given == width }

  if not type_name.has_width() { return none }
  Width.of(try given) else fail Refusal { message: "{owner}: its width must be at least 1" }
}
