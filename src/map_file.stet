// A column map as JSON, in the form that the Go module reads and writes.
import json { Json }
import ./column_map { ColumnMap, Placement }
import ./fields { Field }
import ./layout { Column, ColumnEntry, Name, Situation }
import ./refusal { Refusal }
import ./shapes { TypeName, Width }

data MapFile { columns: List<ColumnEntry>, fields: List<FieldEntry> }
MapFile is Json { is_saved = true }

// `applies` and `reserved` list statuses by kind. The Go module skips `reserved`, which is where
// the field applied in an earlier map but doesn't now.
data FieldEntry {
  name: Name,
  type_name: TypeName,
  width: Width?,
  column: Text,
  applies: Map<Text, List<Text>>,
  reserved: Map<Text, List<Text>>?,
}

FieldEntry is Json { type_name as "type" }

pub fn encode(map: ColumnMap) -> Text {
  file = MapFile {
    columns: map.columns.map(column => ColumnEntry {
      name: column.name,
      type_name: column.shape.type_name(),
      width: column.shape.declared_width(),
    }),
    fields: map.placements.map(placement => FieldEntry.of(placement, map.columns)),
  }

  json.pretty(json.encode(file)) + "\n"
}

fn FieldEntry.of(placement: Placement, columns: [Column]) -> FieldEntry {
  field = placement.field
  reserved = placement.held.difference(field.applies)
  FieldEntry {
    name: field.name,
    type_name: field.shape.type_name(),
    width: field.shape.declared_width(),
    column: columns[placement.column].name,
    applies: statuses_by_kind(field.applies),
    reserved: if reserved.is_empty() { none } else { statuses_by_kind(reserved) },
  }
}

fn statuses_by_kind(situations: Set<Situation>) -> Map<Text, List<Text>> {
  var by_kind = Map<Text, List<Text>>()
  for situation in situations {
    by_kind.get_or_insert(situation.kind, []).push(situation.status)
  }

  by_kind
}

pub fn parse(source: [u8]) -> ColumnMap {
  file = json.decode_saved<MapFile>(source) catch e { fail Refusal { message: "{e}" } }
  var map = ColumnMap(layout.columns_of(file.columns))
  for entry in file.fields { map.place(entry.placement(map.columns)) }
  map
}

fn FieldEntry.placement(self, columns: [Column]) -> Placement {
  column = columns.find_where(each => each.name == @column)
    else fail Refusal { message: "field {@name}: the map has no column {@column}" }

  shape = layout.shape_of("field {@name}", @type_name, @width)
  applies = layout.situations_of(@applies)
  held = applies.union(layout.situations_of(@reserved else Map()))
  Placement { field: Field { name: @name, shape, applies }, column, held }
}
