// In the replay, a line hangs from the stone's center, to show which side of the pivot it's on.
import ../rules/replay
import ../rules/run { Run }
import ./pen { Pen, paper, points }

pub fn draw(pen: Pen, run: Run, time: F64) {
  frame = run.frame_at(time)
  center = frame.pose.place(run.stone_at(time).center)
  color = if replay.reading(run, time).status.is_going_well { "#22703a" } else { "#b3261e" }
  pen.line([center, frame.pivot], "#3a2c2699", 1.0)
  pen.at(center, () => {
    pen.line(points([0, 0, 0, 30]), color, 2.2)
    pen.fill(points([-4.5, 28, 4.5, 28, 0, 37]), color)
  })

  for dot in [center, frame.pivot] {
    pen.disc(dot, 3.8, paper)
    pen.disc(dot, 2.6, color)
  }
}
