// The pace of the slow replay, and the reading that it gives of the stone's balance.
import ./balance { Balance }
import ./run { Run }

const slowest_pace = 0.03
const usual_pace = 0.5

// The time in the run after `seconds` more of the replay, which slows to a crawl at each cut. It
// goes in small steps, so that it keeps its pace on a slow screen.
pub fn advanced(run: Run, from: F64, seconds: F64) -> F64 {
  // However slow the screen, it never steps over a cut.
  claim every cut in run.cuts { not (from < cut.frame.time < result) }

  var time = from
  steps = (seconds / 0.02).ceil().to_int_clamped()
  for _ in 0..steps {
    gap = run.cuts.map(cut => (cut.frame.time - time).abs()).min() else F64.infinity()
    time += min(slowest_pace + 1.8 * gap, usual_pace) * seconds / F64(steps)
  }

  for cut in run.cuts {
    if from < cut.frame.time < time { time = cut.frame.time }
  }

  time
}

pub table Status | label: Str    | is_going_well: Bool | is_over: Bool {
  tips_onward    | "Tips onward" | true                | false
  rocks_back     | "Rocks back"  | false               | false
  at_rest        | "At rest"     | false               | true
  at_mill        | "At the mill" | true                | true
}

pub data Reading { spin: F64, needed: F64, status: Status }

pub fn reading(run: Run, time: F64) -> Reading {
  claim (result.status == :at_mill) == (run.has_arrived and time >= run.duration())

  // A stone that will be delivered is never given up as stuck.
  claim if run.has_arrived { result.status != :at_rest }

  frame = run.frames.last_where(frame => frame.time <= time) else run.frames[0]
  stance = Balance.of(run.stone_at(time), frame.pose, frame.pivot, :onward)
  spin = max(frame.spin, 0.0)

  // A stone that has settled stands on two points, and its weight is past the rear one.
  is_at_rest = not run.has_arrived and frame.pose == run.last().pose
  status: Status = if run.has_arrived and time >= run.duration() {
    :at_mill
  } else if is_at_rest {
    :at_rest
  } else if frame.spin >= 0.0 and stance.verdict(spin) == :tips {
    :tips_onward
  } else {
    :rocks_back
  }

  Reading { spin, needed: stance.spin_needed(), status }
}
