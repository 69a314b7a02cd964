// A chisel or a ramp: what it is, its order among others, its shape, and where it's allowed.
import json { Json }
import ./ground { Plank }
import ./hills { Hill }
import ./vector { Area, Vector }

// Pieces stay clear of the waiting block and of the mill's door.
pub const first_x = hills.brink + 40
pub const last_x = hills.mill - 20

const shortest_ramp = 60
const longest_ramp = 280

// How far above the hill a chisel's tip may be.
const lowest_chisel = 30
const highest_chisel = 230

// Near the brink, that would be out of the picture. No corner ever swings as high as this.
const first_y = -140

// A chisel reaches this far to the right of its tip.
pub const chisel_length = 38.0

pub type Kind = chisel | ramp

// A chisel has its tip at x and y. A ramp is a plank that rests on the hill at each end.
pub type Piece = chisel(x: Int, y: Int) | ramp(left: Int, right: Int)
pub Piece is Json

pub fn Piece.kind(self) -> Kind {
  if self is :chisel(_, _) { :chisel } else { :ramp }
}

pub fn of_kind(pieces: [Piece], kind: Kind) -> List<Piece> {
  pieces.filter(piece => piece.kind() == kind)
}

// The mason and the miller take pieces in this order, whatever order they were set in.
pub fn in_order(pieces: [Piece]) -> List<Piece> { pieces.sorted_by(order_key) }

// Ramps come before chisels, and each kind goes from the top of the hill down.
pub fn order_key(piece: Piece) -> (Bool, Int, Int) {
  match piece {
    :ramp(left, right) => (false, left, right)
    :chisel(x, y) => (true, x, y)
  }
}

pub fn Piece.left_x(self) -> Int {
  match self {
    :chisel(x, _) | :ramp(x, _) => x
  }
}

// A ramp rests on the ground, so it only goes across.
pub fn Piece.shifted(self, across: Int, down: Int) -> Piece {
  match self {
    :chisel(x, y) => :chisel(x + across, y + down)
    :ramp(left, right) => :ramp(left + across, right + across)
  }
}

pub fn chisel_at(point: Vector) -> Piece { :chisel(whole_units(point.x), whole_units(point.y)) }

pub fn whole_units(length: F64) -> Int { length.round().to_int_clamped(-100_000, 100_000) }

pub fn plank(hill: Hill, left: Int, right: Int) -> Plank {
  bare = hill.ground()
  Plank { left: bare.point_at(F64(left)), right: bare.point_at(F64(right)) }
}

// From left to right, so a chisel's tip comes first.
pub fn Piece.ends(self, hill: Hill) -> (Vector, Vector) {
  match self {
    :chisel(x, y) => (Vector(F64(x), F64(y)), Vector(F64(x) + chisel_length, F64(y)))
    :ramp(left, right) => {
      board = plank(hill, left, right)
      (board.left, board.right)
    }
  }
}

pub fn Piece.middle(self, hill: Hill) -> Vector {
  (start, end) = @ends(hill)
  start.toward(end, 0.5)
}

// What a piece takes up, in short lengths, since one box round a sloping ramp is mostly empty.
pub fn Piece.extent(self, hill: Hill) -> List<Area> {
  (start, end) = @ends(hill)
  thickness = if @kind() == :chisel { 5.0 } else { 9.0 }
  List.filled_by(16, i => {
    Area.around(
      start.toward(end, F64(i) / 16.0),
      start.toward(end, F64(i + 1) / 16.0),
      margin: thickness,
    )
  })
}

// The nearest place to this where the piece is allowed.
pub fn fitted(piece: Piece, hill: Hill) -> Piece {
  claim result.kind() == piece.kind()

  match piece {
    :chisel(wanted_x, y) => {
      x = wanted_x.clamp(first_x, last_x)
      floor = hill.ground().y_at(F64(x)).to_int_clamped()
      :chisel(x, y.clamp(max(floor - highest_chisel, first_y), floor - lowest_chisel))
    }
    :ramp(wanted_left, right) => {
      span = ramp_span(wanted_left, right)
      left = wanted_left.clamp(first_x, last_x - span)
      :ramp(left, left + span)
    }
  }
}

pub fn Piece.is_allowed(self, hill: Hill) -> Bool { fitted(self, hill) == self }

pub fn ramp_span(left: Int, right: Int) -> Int {
  Int((i128(right) - left).clamp(shortest_ramp, longest_ramp))
}
