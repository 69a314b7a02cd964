// Where the mason sets a chisel when it's left to him. He judges each place by the forecast that
// it would give, so he can't see the last stretch.
import ./forecast { foreseen, meters_short, stops_in_sight }
import ./layout { Layout }
import ./piece { Piece, in_order, last_x, order_key }
import ./places { chisels_up_to, first_free_place }
import ./plan { after_step }
import ./run { Run, stone_after }
import ./stone { longest_reach }
import ./tumble

pub fn aimed(set_out: Layout) -> Piece {
  claim result.kind() == :chisel

  // The order of the pieces could sway a roll, by rounding or where two chisels are met at once.
  start = Layout(set_out.hill, in_order(set_out.pieces))
  best_place(start) else first_free_place(start)
}

pub proof fn order_never_matters(first: Layout, second: Layout) {
  require first.hill == second.hill, is_permutation(first.pieces, second.pieces)
  claim if aimed(first) returns place { aimed(second) == place }

  permutation_sorted(
    in_order(first.pieces),
    in_order(second.pieces),
    (a, b) => order_key(a) < order_key(b),
  )
}

// He takes the least of these, and each field settles a tie in those before it.
data Rank { tenths_short: Int, kilograms: Int, x: Int, y: Int }
Rank is Ordered

fn best_place(start: Layout) -> Piece? {
  // He takes the best of the places that will do, and has none only if none will.
  spec seen = quick_forecast(start)
  spec places = places_in_reach(start, seen)
  claim (result is none) == every place in places { rank_of(place, start, seen) is none }
  claim if result is some(taken) {
    places.has(taken) and rank_of(taken, start, seen) is some(best) and every place in places {
      if rank_of(place, start, seen) is some(other) { best <= other }
    }
  }

  before = quick_forecast(start)
  ranks = places_in_reach(start, before).filter_map(place => rank_of(place, start, before))
  ranks.min().map(best => Piece.chisel(best.x, best.y))
}

// A new chisel changes nothing until it's met, so one that the stone never gets near can't cut.
fn places_in_reach(start: Layout, before: Run) -> List<Piece> {
  furthest = before.frames.map(frame => frame.pose.origin.x).max() else panic("a run has a frame")
  chisels_up_to(min((furthest + longest_reach).to_int_clamped(), last_x), start.hill)
}

// It's none if the place won't do.
fn rank_of(place: Piece, start: Layout, before: Run) -> Rank? {
  // He never doubles a chisel, wastes the new one, or leaves one of the player's with nothing to
  // cut.
  claim if result is not none {
    not start.pieces.has(place)
      and after_step(start, :add(place)) is some(changed)
      and every i in 0..changed.pieces.size {
        if i == start.pieces.size or start.cut_by(i, before) is not none {
          changed.cut_by(i, quick_forecast(changed)) is not none
        }
      }
  }

  :chisel(x, y) = place else return none
  if start.pieces.has(place) { return none }
  trial = try after_step(copy start, :add(place))
  after = quick_forecast(trial)
  if trial.cut_by(start.pieces.size, after) is none { return none }
  if not before.cuts.all(was => after.cuts.any(cut => cut.chisel == was.chisel)) { return none }
  Rank { tenths_short: tenths_short(after), kilograms: stone_after(after.cuts).kilograms(), x, y }
}

// For all that he can tell, a stone that rolls out of sight gets there.
fn tenths_short(seen: Run) -> Int {
  if stops_in_sight(seen) { (meters_short(seen) * 10.0).round().to_int_clamped() } else { 0 }
}

fn quick_forecast(set_out: Layout) -> Run {
  foreseen(tumble.roll(set_out.course(), ends_if_wedged: true))
}
