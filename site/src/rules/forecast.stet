// What the mason can foresee. The last stretch is too far off for him, so that takes a real roll.
import ./hills
import ./run { Run, stone_after }
import ./vector { Vector }

const sight = F64(hills.mill) - 140.0

// The part of a run that's before the stone goes out of sight.
pub fn foreseen(run: Run) -> Run {
  lost = run.frames.find_where(frame => frame.pose.origin.x > sight) else return run
  Run { frames: run.frames[..=lost], cuts: run.cuts_by(run.frames[lost].time) }
}

pub fn stops_in_sight(forecast: Run) -> Bool { forecast.last().pose.origin.x <= sight }

// The path of one corner, from the cut that makes it to the cut that takes it off.
pub data Trail { corner: Vector, path: List<Vector> }

pub fn trails(run: Run) -> List<Trail> {
  var found = List<Trail>()
  for count in 0..=run.cuts.size {
    from = run.cuts[..count].last()?.frame.time else 0.0
    to = run.cuts.get(count)?.frame.time else run.duration()
    frames = run.frames.filter(frame => from <= frame.time <= to)
    for corner in stone_after(run.cuts[..count]).corners {
      path = frames.map(frame => frame.pose.place(corner))
      if found.find_where(trail => trail.corner == corner) is some(index) {
        found[index].path.append(path)
      } else {
        found.push(Trail { corner, path })
      }
    }
  }

  found
}
