// The six hills.
import ./ground { Ground }
import ./vector { Vector }

pub const brink = 200
pub const mill = 1400

// `silver` and `gold` are the kilograms that earn a second and a third star.
pub table Hill | title: Str       | chisels: Int | ramps: Int | silver: Int | gold: Int {
  bank         | "Easy Bank"      | 5            | 0          | 880         | 935
  ditch        | "The Ditch"      | 5            | 1          | 870         | 915
  meadow       | "Long Meadow"    | 8            | 0          | 860         | 905
  terraces     | "The Terraces"   | 4            | 2          | 870         | 910
  barrow       | "Giant's Barrow" | 8            | 2          | 880         | 935
  rise         | "Miller's Rise"  | 12           | 1          | 815         | 840
}

pub fn Hill.ground(self) -> Ground {
  shape = profile(self)
  var points: List<Vector> = [Vector(-3000.0, 0.0), Vector(F64(brink), 0.0)]
  for (x, y) in shape { points.push(Vector(F64(x), F64(y))) }

  points.push(Vector(4600.0, points[points.size - 1].y))
  Ground { points }
}

// The bends in the ground from the brink to the mill's yard, as an x and a depth below the brink.
fn profile(hill: Hill) -> List<(Int, Int)> {
  match hill {
    :bank => [(620, 260), (900, 385), (1150, 460), (1400, 500)]
    :ditch => [(640, 285), (800, 345), (830, 430), (905, 445), (940, 390), (1180, 445), (1400, 465)]
    :meadow => [(640, 285), (880, 385), (1100, 428), (1400, 450)]
    :terraces => [(560, 235), (780, 240), (870, 335), (1090, 340), (1180, 430), (1400, 440)]
    :barrow => [
      (640, 290), (780, 355), (860, 365), (895, 342), (950, 345), (1060, 410), (1085, 475),
      (1155, 482), (1180, 440), (1400, 460),
    ]
    :rise => [
      (660, 310), (800, 380), (825, 455), (890, 468), (915, 430), (1160, 510), (1230, 512),
      (1400, 497),
    ]
  }
}

pub fn Hill.stars(self, kilograms: Int) -> Int {
  if kilograms >= @gold { 3 } else if kilograms >= @silver { 2 } else { 1 }
}

pub fn Hill.next(self) -> Hill? { Hill.all.get(Int(self) + 1) }
