// The places that the game picks for a piece: those that the mason and the miller try, and those
// where a button sets one.
import ./hills { Hill }
import ./layout { Layout }
import ./piece { Piece, chisel_at, first_x, whole_units }
import ./run { Run }
import ./vector { Vector }

// These heights are where the corners swing, and the shallowest cut comes first.
pub fn chisels_up_to(furthest_x: Int, hill: Hill) -> List<Piece> {
  var places = List<Piece>()
  for x in first_x..=furthest_x by 20 {
    floor = hill.ground().y_at(F64(x)).to_int_clamped()
    for height in [120, 105, 90, 70] { places.push(:chisel(x, floor - height)) }
  }

  places
}

// Every hill begins with a straight slope, on which a ramp would lie flat.
pub fn ramps_up_to(furthest_x: Int) -> List<Piece> {
  var places = List<Piece>()
  for left in 400..=furthest_x by 20 {
    for span in [160, 220, 280] { places.push(:ramp(left, left + span)) }
  }

  places
}

// Where a chisel goes if the mason finds nowhere to aim it.
pub fn first_free_place(layout: Layout) -> Piece {
  course = layout.course()
  var x = F64(hills.brink) + 100.0
  while course.chisels.any(tip => (tip.x - x).abs() < 40.0) { x += 80.0 }

  chisel_at(course.ground.point_at(x) - Vector(0.0, 110.0))
}

// A ramp that's added by a button goes where the stone is last seen.
pub fn suggested_ramp(forecast: Run) -> Piece {
  x = whole_units(forecast.last().pose.origin.x)
  :ramp(x - 100, x + 100)
}
