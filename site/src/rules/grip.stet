// Taking hold of a piece, and moving it.
import ./layout { Layout }
import ./piece { Piece, first_x, last_x, ramp_span, whole_units }
import ./vector { Vector }

pub type Part = whole | left_end | right_end
pub data Grip { index: Int, part: Part }

// The part of a piece that's nearest to the point, if any is within reach.
pub fn grip_at(layout: Layout, point: Vector, reach: F64) -> Grip? {
  var choices = List<(Grip, F64)>()
  for index, piece in layout.pieces {
    (start, end) = piece.ends(layout.hill)
    nearest = start.toward(end, point.share_along(start, end).clamp(0.0, 1.0))
    part = if piece.kind() == :ramp { part_of_ramp(nearest, start, end, reach) } else { Part.whole }
    choices.push((Grip { index, part }, point.distance_to(nearest)))
  }

  (grip, distance) = try choices.min_by(choice => choice.1)
  if distance <= reach { grip } else { none }
}

// However short a ramp looks, its middle third moves the whole of it.
fn part_of_ramp(point: Vector, start: Vector, end: Vector, reach: F64) -> Part {
  end_size = min(reach * 1.5, start.distance_to(end) / 3.0)
  if point.distance_to(start) < end_size { return :left_end }
  if point.distance_to(end) < end_size { :right_end } else { :whole }
}

// Moving one end of a ramp never moves the other.
pub fn moved(piece: Piece, part: Part, offset: Vector) -> Piece {
  (across, down) = (whole_units(offset.x), whole_units(offset.y))
  match (piece, part) {
    (:chisel(_, _), _) | (_, :whole) => piece.shifted(across, down)
    (:ramp(left, right), :left_end) =>
      :ramp(max(right - ramp_span(left + across, right), first_x), right)
    (:ramp(left, right), :right_end) =>
      :ramp(left, min(left + ramp_span(left, right + across), last_x))
  }
}
