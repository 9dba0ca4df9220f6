// Short ways for tests to write their inputs.
import random { Rng }
import ./fields { Field }
import ./layout { Column, Pair }
import ./shapes { Shape, Width }

// Reads a list such as "invoice/open ticket/closed". A kind by itself is open.
pub fn pairs_in(words: Str) -> Set<Pair> {
  Set.of(words.words().map(word => {
    (kind, status) = word.cut('/')
    Pair { kind, status: status else "open" }
  }))
}

pub fn field(name: Str, pairs: Str, shape: Shape = :text(10)) -> Field {
  Field { name, shape, applies: pairs_in(pairs) }
}

// Names the columns C0, C1 and so on.
pub fn columns(shapes: [Shape]) -> List<Column> {
  List.filled_by(shapes.size, at => Column { name: "C{at}", shape: shapes[at] })
}

// It's mostly text of the given width, so that fields compete for the same columns.
pub fn random_shape(edit rng: Rng, width: Width) -> Shape {
  match rng.below(12) {
    0 => :date
    1 => :flag
    2 => :number(5)
    3 => :text(5)
    else => :text(width)
  }
}

pub const random_pairs = "a/open a/paid b/open b/paid c/open c/paid d/open d/paid"

// It applies to one, two or three of the `random_pairs`.
pub fn random_field(edit rng: Rng, name: Str) -> Field {
  all = pairs_in(random_pairs).keys()
  applies = Set.of(List.filled_by(3, _ => all[rng.below(all.size)]))
  Field { name, shape: random_shape(edit rng, width: 10), applies }
}
