// The plain values that name places in the two sequences. Positions count from 0.

pub type Side = left | right

pub fn Side.other(self) -> Side {
  match self {
    :left => :right
    :right => :left
  }
}

// A link between the item at position `left` of one sequence and position `right` of the other.
pub data Link { left: Int, right: Int }

pub fn Link.new(left: Int, right: Int) -> Link { Link { left, right } }
