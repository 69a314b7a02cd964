// Taking hold of a piece, and moving it.
import ./layout { Layout, Piece, first_x, last_x, plank, ramp_span }
import ./run { Run }
import ./hills
import ./vector { Area, Vector }

// A chisel reaches this far to the right of its tip.
pub const chisel_length = 38.0

pub type Part = whole | left_end | right_end
pub data Grip { index: Int, part: Part }

// The part of a piece that's nearest to the point, if any is within reach.
pub fn grip_at(layout: Layout, point: Vector, reach: F64) -> Grip? {
  var choices = List<(Grip, F64)>()
  for index, piece in layout.pieces {
    (start, end) = ends(layout, piece)
    nearest = start.toward(end, point.share_along(start, end).clamp(0.0, 1.0))
    part = if piece.kind() == :ramp { part_of_ramp(nearest, start, end, reach) } else { Part.whole }
    choices.push((Grip { index, part }, point.distance_to(nearest)))
  }

  (grip, distance) = try choices.min_by(choice => choice.1)
  if distance <= reach { grip } else { none }
}

// However short a ramp looks, its middle third moves the whole of it.
fn part_of_ramp(point: Vector, start: Vector, end: Vector, reach: F64) -> Part {
  end_size = min(reach * 1.5, start.distance_to(end) / 3.0)
  if point.distance_to(start) < end_size { return :left_end }
  if point.distance_to(end) < end_size { :right_end } else { :whole }
}

pub fn ends(layout: Layout, piece: Piece) -> (Vector, Vector) {
  match piece {
    :chisel(x, y) => (Vector(F64(x), F64(y)), Vector(F64(x) + chisel_length, F64(y)))
    :ramp(left, right) => {
      board = plank(layout.hill, left, right)
      (board.left, board.right)
    }
  }
}

// What a piece takes up, in short lengths, since one box round a sloping ramp is mostly empty.
pub fn extent(layout: Layout, piece: Piece) -> List<Area> {
  (start, end) = ends(layout, piece)
  thickness = if piece.kind() == :chisel { 5.0 } else { 9.0 }
  List.filled_by(16, i => {
    Area.around(
      start.toward(end, F64(i) / 16.0),
      start.toward(end, F64(i + 1) / 16.0),
      margin: thickness,
    )
  })
}

// Moving one end of a ramp never moves the other.
pub fn moved(piece: Piece, part: Part, offset: Vector) -> Piece {
  (across, down) = (whole_units(offset.x), whole_units(offset.y))
  match (piece, part) {
    (:chisel(x, y), _) => :chisel(x + across, y + down)
    (:ramp(left, right), :whole) => :ramp(left + across, right + across)
    (:ramp(left, right), :left_end) =>
      :ramp(max(right - ramp_span(left + across, right), first_x), right)
    (:ramp(left, right), :right_end) =>
      :ramp(left, min(left + ramp_span(left, right + across), last_x))
  }
}

pub fn chisel_at(point: Vector) -> Piece { :chisel(whole_units(point.x), whole_units(point.y)) }

fn whole_units(length: F64) -> Int { length.round().to_int_clamped(-100_000, 100_000) }

// A ramp that's added by a button goes where the stone is last seen.
pub fn suggested_ramp(forecast: Run) -> Piece {
  x = whole_units(forecast.last().pose.origin.x)
  :ramp(x - 100, x + 100)
}

// Where a chisel goes if the mason finds nowhere to aim it.
pub fn first_free_place(layout: Layout) -> Piece {
  course = layout.course()
  var x = F64(hills.brink) + 100.0
  while course.chisels.any(tip => (tip.x - x).abs() < 40.0) { x += 80.0 }

  chisel_at(course.ground.point_at(x) - Vector(0.0, 110.0))
}
