// All that can be reached from some slots, in a form that doesn't depend on where it's stored. The
// nodes are numbered in the order they're found, so equal pictures also share the same parts.

// A node is a position in a list of them.
pub type Term = nil | bool(Bool) | int(Int) | node(Int)

// A record has a name and then its value for each field, in the order of the names.
pub type Shape = string(Text) | list(List<Term>) | record(List<Term>)

pub data Picture { slots: List<Term>, nodes: List<Shape> }

// `shape_of` describes a node, by the caller's own numbers.
pub fn draw(slots: [Term], shape_of: fn(Int) -> Shape) -> Picture {
  var numbers = Map<Int, Int>()
  var picture = Picture { slots: renumber(slots, edit numbers), nodes: [] }
  while picture.nodes.size < numbers.size {
    picture.nodes.push(match shape_of(numbers.key_at(picture.nodes.size)) {
      :string(text) => :string(text)
      :list(items) => :list(renumber(items, edit numbers))
      :record(items) => :record(renumber(items, edit numbers))
    })
  }

  picture
}

fn renumber(terms: [Term], edit numbers: Map<Int, Int>) -> List<Term> {
  terms.map(term => if term is :node(node) {
    Term.node(numbers.get_or_insert(node, numbers.size))
  } else {
    term
  })
}

// The prices are README.md's.
pub fn Picture.price(self) -> Int {
  @nodes.sum(shape => match shape {
    :string(text) => 64 + text.size
    :list(items) => 64 + 16 * items.size
    :record(items) => 64 + 32 * (items.size / 2)
  })
}
