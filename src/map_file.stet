// A column map as JSON, in the form that the Go module reads and writes.
import json { Json }
import ./column_map { ColumnMap, Placement }
import ./fields { Field }
import ./layout { Column, ColumnEntry, Name, Situation }
import ./refusal { Refusal }
import ./shapes { TypeName, Width }

data MapFile { columns: List<ColumnEntry>, fields: List<FieldEntry> }
MapFile is Json { is_saved = true }

// `applies` and `reserved` list statuses by kind. The Go module skips `reserved`, which is where
// the field applied in an earlier map but doesn't now.
data FieldEntry {
  name: Name,
  type_name: TypeName,
  width: Width?,
  column: Text,
  applies: Map<Text, List<Text>>,
  reserved: Map<Text, List<Text>>?,
}

FieldEntry is Json { type_name as "type" }

// The text is a map file that has just this map's columns and fields, in the same order.
pub spec fn is_file_of(text: [u8], map: ColumnMap) -> Bool {
  any file: MapFile {
    json.means_as_saved(json.unmarked(text), file) and file.lists(map)
  }
}

spec fn MapFile.lists(self, map: ColumnMap) -> Bool {
  @columns.size == map.columns.size
    and @fields.size == map.placements.size
    and (every at, entry in @columns { entry.defines(map.columns[at]) })
    and every at, entry in @fields { entry.defines(map.placements[at], map.columns) }
}

spec fn FieldEntry.defines(self, placement: Placement, columns: [Column]) -> Bool {
  placement.field.name == @name
    and placement.field.shape.type_name() == @type_name
    and placement.field.shape.declared_width() == @width
    and columns.get(placement.column)?.name == @column
    and every record: Situation {
      placement.field.applies.has(record) == layout.is_listed(record, @applies)
        and placement.held.has(record) == @holds(record)
    }
}

spec fn FieldEntry.holds(self, record: Situation) -> Bool {
  layout.is_listed(record, @applies)
    or (@reserved is some(reserved) and layout.is_listed(record, reserved))
}

pub fn encode(map: ColumnMap) -> Text {
  claim is_file_of(result, map)

  file = MapFile {
    columns: map.columns.map(column => ColumnEntry {
      name: column.name,
      type_name: column.shape.type_name(),
      width: column.shape.declared_width(),
    }),
    fields: map.placements.map(placement => FieldEntry.of(placement, map.columns)),
  }

  json.pretty(json.encode(file)) + "\n"
}

fn FieldEntry.of(placement: Placement, columns: [Column]) -> FieldEntry {
  claim result.defines(placement, columns)

  field = placement.field
  reserved = placement.held.difference(field.applies)
  FieldEntry {
    name: field.name,
    type_name: field.shape.type_name(),
    width: field.shape.declared_width(),
    column: columns[placement.column].name,
    applies: statuses_by_kind(field.applies),
    reserved: if reserved.is_empty() { none } else { statuses_by_kind(reserved) },
  }
}

fn statuses_by_kind(situations: Set<Situation>) -> Map<Text, List<Text>> {
  claim every record: Situation { layout.is_listed(record, result) == situations.has(record) }

  var by_kind = Map<Text, List<Text>>()
  for situation in situations {
    by_kind.get_or_insert(situation.kind, []).push(situation.status)
  }

  by_kind
}

pub fn parse(source: [u8]) -> ColumnMap {
  claim if succeeds { is_file_of(source, result) }
  claim every saved: ColumnMap {
    if succeeds and is_file_of(source, saved) { is_same(result, saved) }
  }

  file = json.decode_saved<MapFile>(source) catch e { fail Refusal { message: "{e}" } }
  columns = layout.columns_of(file.columns)
  var map = ColumnMap(columns)
  for at, entry in file.fields {
    invariant map.placements.size == at and map.columns == columns
    invariant every done, placement in map.placements {
      file.fields[done].defines(placement, columns)
    }

    map.place(entry.placement(columns))
  }

  prove file.lists(map)
  prove every saved: ColumnMap {
    if is_file_of(source, saved) { file.lists(saved) }
  }

  prove every saved: ColumnMap {
    if file.lists(saved) { is_same(map, saved) }
  } by {
    lists_one_map(file, map, saved)
  }

  map
}

// The next run loads the map that this one saved, and so knows all that was published.
pub proof fn loads_as_saved(saved: ColumnMap) {
  claim if parse(encode(saved)) returns loaded { is_same(loaded, saved) }
}

spec fn is_same(a: ColumnMap, b: ColumnMap) -> Bool {
  a.columns == b.columns and a.placements == b.placements
}

proof fn lists_one_map(file: MapFile, a: ColumnMap, b: ColumnMap) {
  require file.lists(a) and file.lists(b) and layout.has_distinct_names(a.columns)
  claim is_same(a, b)

  prove every at, placement in a.placements { placement.held == b.placements[at].held }
}

fn FieldEntry.placement(self, columns: [Column]) -> Placement {
  claim if succeeds { @defines(result, columns) }

  column = columns.find_where(each => each.name == @column)
    else fail Refusal { message: "field {@name}: the map has no column {@column}" }

  shape = layout.shape_of("field {@name}", @type_name, @width)
  applies = layout.situations_of(@applies)
  held = applies.union(layout.situations_of(@reserved else Map()))
  Placement { field: Field { name: @name, shape, applies }, column, held }
}
