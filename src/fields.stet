// A client's custom fields, and the pairs that each applies to.
import json { Json }
import ./layout { Layout, Name, Pair }
import ./refusal { Refusal }
import ./shapes { Shape, TypeName, Width }

pub data Field { name: Name, shape: Shape, applies: Set<Pair> }

// The field that's now called `name` gives `was` as its previous name.
pub data Rename { name: Name, was: Name }

// The fields are in the file's order, which is their priority.
pub data FieldsFile { fields: List<Field>, renames: List<Rename> }

// Leaving out `kinds` or `statuses` means all of them. `was` is read later, so that a bad one's
// refusal can name its field.
data FieldDefinition {
  name: Name,
  was: json.RawJson?,
  type_name: TypeName,
  width: Width?,
  kinds: List<Text>?,
  statuses: List<Text>?,
}

FieldDefinition is Json { type_name as "type" }

pub spec fn has_distinct_names(fields: [Field]) -> Bool {
  every i in 0..fields.size, j in 0..i { fields[i].name != fields[j].name }
}

pub spec fn each_applies(fields: [Field]) -> Bool {
  every field in fields { not field.applies.is_empty() }
}

// No field gives two previous names.
pub spec fn has_one_each(renames: [Rename]) -> Bool {
  every a in renames, b in renames {
    if a.name == b.name { a.was == b.was }
  }
}

// Each rename is of one of the fields, from a name that none of them has.
pub spec fn are_renames_of(renames: [Rename], fields: [Field]) -> Bool {
  every rename in renames {
    (any field in fields { field.name == rename.name })
      and every field in fields { field.name != rename.was }
  }
}

spec fn FieldDefinition.gives(self, rename: Rename) -> Bool {
  rename.name == @name
    and @was is some(given)
    and given.decode<Name>() returns was
    and was == rename.was
}

// The field has the definition's name and type, and applies to just the pairs that it chooses.
spec fn FieldDefinition.defines(self, field: Field, vendor: Layout) -> Bool {
  field.name == @name
    and field.shape.type_name() == @type_name
    and field.shape.declared_width() == @width
    and every pair: Pair { field.applies.has(pair) == @chooses(pair, vendor) }
}

spec fn FieldDefinition.chooses(self, pair: Pair, vendor: Layout) -> Bool {
  vendor.pairs.has(pair)
    and (if @kinds is some(kinds) { kinds.has(pair.kind) })
    and (if @statuses is some(statuses) { statuses.has(pair.status) })
}

pub fn parse(source: [u8], vendor: Layout) -> FieldsFile {
  claim if succeeds {
    has_distinct_names(result.fields) and each_applies(result.fields)
  }

  claim if succeeds {
    json.decode_strict<List<FieldDefinition>>(source) returns definitions
      and result.fields.size == definitions.size
      and every at, definition in definitions { definition.defines(result.fields[at], vendor) }
  }

  // The renames are just those that the file gives.
  claim if succeeds {
    has_one_each(result.renames) and are_renames_of(result.renames, result.fields)
  }

  claim if succeeds {
    json.decode_strict<List<FieldDefinition>>(source) returns definitions
      and (every rename in result.renames {
        any definition in definitions { definition.gives(rename) }
      })
      and every definition in definitions {
        definition.was is none or any rename in result.renames { definition.gives(rename) }
      }
  }

  definitions = json.decode_strict<List<FieldDefinition>>(source) catch e {
    fail Refusal { message: "{e}" }
  }

  layout.check_names("field", definitions.map(definition => definition.name))
  fields = definitions.map(definition => definition.field(vendor))
  renames = definitions.filter_map(definition => definition.rename())
  check_renames(renames, fields)
  FieldsFile { fields, renames }
}

// This goes by the file alone, since a field that the map lacks today is in it once it's published.
fn check_renames(renames: [Rename], fields: [Field]) {
  claim succeeds == every rename in renames, field in fields { field.name != rename.was }

  for rename in renames {
    if fields.any(field => field.name == rename.was) {
      fail Refusal {
        message: "field {rename.name}: \"was\" can't be {rename.was}, which is another field in "
          + "this file",
      }
    }
  }
}

fn FieldDefinition.rename(self) -> Rename? {
  claim if succeeds {
    if result is some(rename) { @gives(rename) } else { @was is none }
  }

  // The old writer's maps may have any name, so a field may give any but its own.
  claim if @was is some(given) and given.decode<Name>() returns was { succeeds == (was != @name) }

  given = try @was
  was = given.decode<Name>() catch _ {
    fail Refusal { message: "field {@name}: \"was\" must be one name" }
  }

  if was == @name {
    fail Refusal { message: "field {@name}: \"was\" can't be {was}" }
  }

  Rename { name: @name, was }
}

fn FieldDefinition.field(self, vendor: Layout) -> Field {
  claim if succeeds { @defines(result, vendor) and not result.applies.is_empty() }

  Field {
    name: @name,
    shape: layout.shape_of("field {@name}", @type_name, @width),
    applies: @applies(vendor),
  }
}

// Only the pairs that the layout has count. So a field for paid records never meets a field for
// tickets, unless tickets can be paid.
fn FieldDefinition.applies(self, vendor: Layout) -> Set<Pair> {
  claim if succeeds { not result.is_empty() }
  claim if succeeds {
    every pair: Pair { result.has(pair) == @chooses(pair, vendor) }
  }

  of_kinds = vendor.pairs.filter(pair => is_chosen(@kinds, pair.kind))
  for kind in @kinds else [] {
    if not of_kinds.any(pair => pair.kind == kind) {
      fail Refusal { message: "field {@name}: the layout has no kind {kind}" }
    }
  }

  applies = of_kinds.filter(pair => is_chosen(@statuses, pair.status))
  for status in @statuses else [] {
    if not applies.any(pair => pair.status == status) {
      fail Refusal { message: "field {@name}: none of its kinds has the status {status}" }
    }
  }

  if applies.is_empty() {
    fail Refusal { message: "field {@name}: it applies to no record" }
  }

  applies
}

fn is_chosen(choice: List<Text>?, name: Str) -> Bool {
  if choice is some(names) { names.has(name) } else { true }
}
