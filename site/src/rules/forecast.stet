// What the mason can foresee. The last stretch is too far off for him, so that takes a real roll.
import ./hills
import ./layout { Layout }
import ./piece { Piece }
import ./run { Cut, Frame, Run, stone_after }
import ./stone { block_side, longest_reach }
import ./vector { Vector }

const sight = F64(hills.mill) - 140.0

// A stone that's out of sight can't reach back to a chisel that's before this.
const first_far_x = sight - longest_reach

const last_swing_frames = 32

// The part of a run that's before the stone goes out of sight.
pub fn foreseen(run: Run) -> Run {
  lost = run.frames.find_where(frame => frame.pose.origin.x >= sight) else return run

  // A swing's frames are spaced by where it ends, so the last swing's would give that away. It
  // began where the stone last kept its pose for two frames.
  var began = lost - 1
  while began > 0 and run.frames[began - 1].pose != run.frames[began].pose { began -= 1 }

  start = run.frames[began]
  Run { frames: run.frames[..=began] + swing_to_sight(start), cuts: run.cuts_by(start.time) }
}

// The forecast shows no speed, so the times of these frames only keep them in order.
fn swing_to_sight(start: Frame) -> List<Frame> {
  arm = start.pose.origin - start.pivot
  angle = -((sight - start.pivot.x) / arm.length()).acos() - arm.angle()
  var frames = List.filled_by(last_swing_frames, i => {
    share = F64(i + 1) / F64(last_swing_frames)
    Frame { ..start, time: start.time + share, pose: start.pose.swung(start.pivot, angle * share) }
  })

  // Rounding mustn't leave it just in sight, as if it had stopped there.
  frames[last_swing_frames - 1].pose.origin.x = sight
  frames
}

pub fn stops_in_sight(forecast: Run) -> Bool { forecast.last().pose.origin.x < sight }

// The block is a meter across.
pub fn meters_short(run: Run) -> F64 { (F64(hills.mill) - run.last().pose.origin.x) / block_side }

// The cut that one more chisel would be seen to make. It's none if there's no chisel to spare.
pub fn cut_if_added(take trial: Layout, chisel: Piece) -> Cut? {
  if not trial.add(chisel) { return none }
  trial.cut_by(trial.pieces.size - 1, foreseen(trial.roll()))
}

pub table Tag | label: Str {
  misses      | "Misses"
  too_far     | "Too far to tell"
}

// A ramp has no tag, and nor has a chisel that's seen to cut.
pub fn tag_of(layout: Layout, index: Int, forecast: Run) -> Tag? {
  :chisel(x, _) = layout.pieces[index] else return none
  if layout.cut_by(index, forecast) is not none { return none }
  if stops_in_sight(forecast) or F64(x) < first_far_x { :misses } else { :too_far }
}

// The path of one corner, from the cut that makes it to the cut that takes it off.
pub data Trail { corner: Vector, path: List<Vector> }

pub fn trails(run: Run) -> List<Trail> {
  var found = List<Trail>()
  for count in 0..=run.cuts.size {
    from = run.cuts[..count].last()?.frame.time else 0.0
    to = run.cuts.get(count)?.frame.time else run.duration()
    frames = run.frames.filter(frame => from <= frame.time <= to)
    for corner in stone_after(run.cuts[..count]).corners {
      path = frames.map(frame => frame.pose.place(corner))
      if found.find_where(trail => trail.corner == corner) is some(index) {
        found[index].path.append(path)
      } else {
        found.push(Trail { corner, path })
      }
    }
  }

  found
}
