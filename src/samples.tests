// Short ways for tests to write their inputs.
import ./fields { Field }
import ./layout { Column, Situation }
import ./shapes { Shape }

// Reads a list such as "invoice/open ticket/closed". A kind by itself is open.
pub fn scope(words: Str) -> Set<Situation> {
  Set.of(words.words().map(word => {
    (kind, status) = word.cut('/')
    Situation { kind, status: status else "open" }
  }))
}

pub fn field(name: Str, situations: Str, shape: Shape = :text(10)) -> Field {
  Field { name, shape, applies: scope(situations) }
}

// Names the columns C0, C1 and so on.
pub fn columns(shapes: [Shape]) -> List<Column> {
  List.filled_by(shapes.size, at => Column { name: "C{at}", shape: shapes[at] })
}
