// Compares many releases with a model. It calls none of the program's code, and learns each
// field's position from the export alone.
import random
import server/scenarios { read_file, run_command }
import ../main { with_tool }
import ./clients { client_files }
import ./random_clients { ModelField, model_client, model_table, revised }

data ModelPlace { column: Int, held: Set<Text> }

fn is_taken(places: Map<Text, ModelPlace>, name: Str, place: ModelPlace) -> Bool {
  places.any(
    (other, its) => other != name and its.column == place.column and its.held.has_any(place.held)
  )
}

fn column_in(export: Str, name: Str) -> Int? {
  for line in export.lines() {
    if line.split('\t').list().find(name) is some(at) { return at - 3 }
  }

  none
}

fn model_export(columns: [Text], wanted: [ModelField], places: Map<Text, ModelPlace>) -> Text {
  model_table(columns, "\t", (pair, id) => List.filled_by(columns.size, at => {
    values = wanted.filter_map(field => {
      if places.get(field.name)?.column == at { field.value(pair, id) } else { none }
    })

    if values.is_empty() { `\N` } else { values.join(" and ") }
  }))
}

test "over many releases, the command agrees with a model of what's published" (seed: u64)
    with scenarios {
  var rng = random.new(seed), columns: List<Text> = ["T0", "T1"]
  var last_wanted = List<ModelField>(), last_places = Map<Text, ModelPlace>()
  with_tool(
    () => for _ in 0..8 {
      wanted = revised(edit rng, last_wanted)
      if rng.below(6) == 0 { columns.push("T{columns.size}") }
      model_client(columns, wanted).write()
      before = client_files()
      ran = run_command("layout fields records out --new-client")

      // A published field holds its column wherever it has ever applied.
      var places = copy last_places
      for field in wanted {
        if edit places.get(field.name) is some(place) { place.held.add_all(field.applies()) }
      }

      if places.any((name, place) => is_taken(places, name, place)) {
        expect ran.exit_code == 2 and client_files() == before
        continue
      }

      export = read_file("out/export.tsv") else panic("the run was refused: {ran.stderr}")
      for field in wanted {
        if not places.has(field.name) and column_in(export, field.name) is some(column) {
          places[field.name] = ModelPlace { column, held: field.applies() }
        }
      }

      expect export == model_export(columns, wanted, places)
      expect not places.any((name, place) => is_taken(places, name, place))
      expect ran.exit_code == if wanted.all(field => places.has(field.name)) { 0 } else { 1 }
      for field in wanted {
        expect ran.stdout.contains("Left out: {field.name},") != places.has(field.name)
        expect places.has(field.name) or every column in 0..columns.size {
          is_taken(places, field.name, ModelPlace { column, held: field.applies() })
        }
      }

      (last_wanted, last_places) = (wanted, places)
    }
  )
}
