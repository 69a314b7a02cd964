// Chips, sparks and dust. Each is a function of the time alone, so a replay can run either way.
import math { pi, tau }
import ../rules/ground { Ground }
import ../rules/run { Cut, Run, Thud }
import ../rules/vector { Vector }
import ./block
import ./pen { Pen, scatter }

const spark_seconds = 0.25
const dust_seconds = 0.6
const flour_seconds = 2.2

pub fn draw(pen: Pen, run: Run, ground: Ground, time: F64) {
  for thud in run.thuds {
    if thud.force > 0.4 and 0.0 < time - thud.time < dust_seconds {
      dust(pen, thud, (time - thud.time) / dust_seconds)
    }
  }

  for cut in run.cuts_by(time) {
    age = time - cut.frame.time
    chip(pen, cut, ground, age)
    if age < spark_seconds { sparks(pen, cut, age / spark_seconds) }
  }

  since_end = time - run.duration()
  if run.has_arrived and 0.0 < since_end < flour_seconds {
    flour(pen, run.last().pose.origin + Vector(50.0, 15.0), since_end / flour_seconds)
  }
}

fn chip(pen: Pen, cut: Cut, ground: Ground, age: F64) {
  start = cut.place()
  arm = cut.frame.pose.origin - cut.frame.pivot
  carried = Vector(-arm.y, arm.x) * cut.frame.spin
  velocity = carried + (start - cut.frame.pose.origin) * 4.0 + Vector(0.0, -170.0)

  // It flies until it meets the ground, and lies there.
  var flight = 0.0
  while flight < age and is_airborne(thrown(start, velocity, flight), ground) { flight += 0.008 }

  flight = min(flight, age)
  pen.at(thrown(start, velocity, flight), angle: cut.frame.pose.angle - 6.0 * flight, () => {
    pen.at(cut.chip_center() * -1.0, () => block.draw_piece(pen, cut.chip))
  })
}

fn thrown(start: Vector, velocity: Vector, seconds: F64) -> Vector {
  start + velocity * seconds + Vector(0.0, 600.0 * seconds * seconds)
}

fn is_airborne(point: Vector, ground: Ground) -> Bool { point.y < ground.y_at(point.x) + 6.0 }

fn sparks(pen: Pen, cut: Cut, progress: F64) {
  (start, end) = (cut.frame.pose.place(cut.chip[0]), cut.frame.pose.place(cut.chip[2]))
  pen.faded(1.0 - progress, () => {
    pen.line([start.toward(end, -0.2), start.toward(end, 1.2)], "#fffbe0", 2.6)
    for i in 0..14 {
      source = start.toward(end, scatter(i, 20))
      ray = Vector(25.0 + 55.0 * scatter(i, 21), 0.0).turned(tau * scatter(i, cut.chisel))
      pen.line([source + ray * (0.7 * progress), source + ray * progress], "#ffb92e", 1.8)
    }
  })
}

fn dust(pen: Pen, thud: Thud, progress: F64) {
  size = min(thud.force, 4.0)
  pen.faded(0.55 * (1.0 - progress), () => {
    for i in 0..5 {
      drift = Vector(10.0 * size * progress.sqrt(), 0.0).turned(-pi * F64(i) / 4.0)
      pen.disc(thud.point + Vector(drift.x, drift.y * 0.4), 2.0 + 3.0 * size * progress, "#f3e6c8")
    }
  })
}

// The sacks go up in a cloud as the stone hits them.
fn flour(pen: Pen, source: Vector, progress: F64) {
  pen.faded(0.8 * (1.0 - progress), () => {
    for i in 0..26 {
      drift = Vector(30.0 + 130.0 * scatter(i, 30), 0.0).turned(-pi * scatter(i, 31))
      radius = (8.0 + 20.0 * scatter(i, 32)) * (0.3 + progress)
      pen.disc(source + drift * progress.cbrt(), radius, "#fffdf6")
    }
  })
}
