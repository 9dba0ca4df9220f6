// Clients whose fields change at random. Nothing here calls the program's code.
import json
import random { Rng }
import ./clients { Client, text_json }

const model_pairs: List<Text> = ["a,open", "a,paid", "b,open", "b,paid", "c,open", "c,paid"]

pub data ModelField { name: Text, kinds: List<Text>, statuses: List<Text> }

pub fn ModelField.applies(self) -> Set<Text> {
  Set.of(@kinds.flat_map(kind => @statuses.map(status => "{kind},{status}")))
}

// Each pair has two records: one with every field's name as its value, and one that's all blank.
pub fn ModelField.value(self, pair: Str, id: Str) -> Text? {
  if not @applies().has(pair) { none } else if id == "named" { @name } else { "" }
}

fn some_of(edit rng: Rng, words: Str) -> List<Text> {
  var chosen: List<Text> = words.words().map(word => "{word}")
  rng.shuffle(edit chosen)
  chosen.truncate(1 + rng.below(2))
  chosen
}

// Removes a field now and then, adds or redefines one or two, and changes their order.
pub fn revised(edit rng: Rng, take wanted: List<ModelField>) -> List<ModelField> {
  removed = "f{rng.below(12)}"
  wanted.retain(field => field.name != removed)
  for _ in 0..=rng.below(2) {
    name = "f{rng.below(8)}"
    wanted.retain(field => field.name != name)
    wanted.push(ModelField {
      name,
      kinds: some_of(edit rng, "a b c"),
      statuses: some_of(edit rng, "open paid"),
    })
  }

  rng.shuffle(edit wanted)
  wanted
}

// Has a line for each record, which ends with the cells that `cells_of` gives for its pair and id.
pub fn model_table(names: [Text], separator: Str, cells_of: fn(Str, Str) -> List<Text>) -> Text {
  var lines: List<Text> = ["id,kind,status" + names.map(name => ",{name}").join("")]
  for pair in model_pairs {
    for id in ["named", "blank"] {
      lines.push("{id},{pair}" + cells_of(pair, id).map(cell => ",{cell}").join(""))
    }
  }

  lines.join("\n").replace(",", separator) + "\n"
}

pub fn model_client(columns: [Text], wanted: [ModelField]) -> Client {
  Client {
    kinds: `{"a": ["open", "paid"], "b": ["open", "paid"], "c": ["open", "paid"]}`,
    columns: columns.map(name => text_json(name, 10)),
    fields: wanted.map(field => {
      (kinds, statuses) = (json.encode(field.kinds), json.encode(field.statuses))
      text_json(field.name, 10, ", \"kinds\": {kinds}, \"statuses\": {statuses}")
    }),
    records: model_table(wanted.map(field => field.name), ",", (pair, id) => {
      wanted.map(field => field.value(pair, id) else "")
    }),
  }
}
