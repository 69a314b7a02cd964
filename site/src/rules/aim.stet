// Where the mason sets a chisel when it's left to him. He judges each place by the sketch that it
// would give, so he can't see the last stretch.
import ./forecast { foreseen, meters_short, stops_in_sight }
import ./grip { first_free_place }
import ./layout { Layout, Piece, last_x }
import ./miller { chisels_up_to, figures, in_order }
import ./run { Run, stone_after }
import ./tumble

// No corner is more than 62.3 from the block's middle, which moves less than 7 between two frames.
const longest_reach = 70.0

pub fn aimed(set_out: Layout) -> Piece {
  start = sorted(set_out)
  best_place(start) else first_free_place(start)
}

// The order of the pieces could sway a roll, by rounding or where two chisels are met at once.
fn sorted(set_out: Layout) -> Layout {
  Layout(set_out.hill, in_order(set_out.pieces, :ramp) + in_order(set_out.pieces, :chisel))
}

// He takes the least of these, and each field settles a tie in those before it.
data Rank { tenths_short: Int, kilograms: Int, x: Int, y: Int }
Rank is Ordered

fn best_place(start: Layout) -> Piece? {
  before = sketch(start)
  ranks = places_in_reach(start, before).filter_map(place => rank_of(place, start, before))
  ranks.min().map(best => Piece.chisel(best.x, best.y))
}

// A new chisel changes nothing until it's met, so one that the stone never gets near can't cut.
fn places_in_reach(start: Layout, before: Run) -> List<Piece> {
  furthest = before.frames.map(frame => frame.pose.origin.x).max() else panic("a run has a frame")
  chisels_up_to(min((furthest + longest_reach).to_int_clamped(), last_x), start.hill)
}

// It's none if the place won't do.
fn rank_of(place: Piece, start: Layout, before: Run) -> Rank? {
  var trial = copy start
  if start.pieces.has(place) or not trial.add(place) { return none }
  after = sketch(trial)
  if trial.cut_by(start.pieces.size, after) is none { return none }
  if not before.cuts.all(was => after.cuts.any(cut => cut.chisel == was.chisel)) { return none }
  (x, y) = figures(place)
  Rank { tenths_short: tenths_short(after), kilograms: stone_after(after.cuts).kilograms(), x, y }
}

// For all that he can tell, a stone that rolls out of sight gets there.
fn tenths_short(seen: Run) -> Int {
  if stops_in_sight(seen) { (meters_short(seen) * 10.0).round().to_int_clamped() } else { 0 }
}

fn sketch(set_out: Layout) -> Run {
  foreseen(tumble.roll(set_out.course(), ends_if_wedged: true))
}
