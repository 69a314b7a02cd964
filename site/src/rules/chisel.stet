// Which corner a chisel takes when the stone runs into it.
import ./contact { Touch }
import ./convex { after }
import ./grid { Share }
import ./stone { Bite, Stone }
import ./vector { Vector }

// The cut starts at the chisel's tip, and takes the nearer corner of the side that was touched. But
// stone that's bearing on the ground can't come away, so then it takes that side's other corner.
// `pivot` is measured as the stone's corners are.
pub fn bite(stone: Stone, touch: Touch, pivot: Vector) -> Bite {
  (first, last) = (bite_at_start(stone, touch), bite_at_end(stone, touch))
  (nearer, further) = if touch.share < 0.5 { (first, last) } else { (last, first) }
  if bears_on(stone.chip(nearer), pivot) { further } else { nearer }
}

fn bite_at_start(stone: Stone, touch: Touch) -> Bite {
  corner = touch.side
  tip = stone.corners[corner]
  depth = touch.share * tip.distance_to(stone.corner_after(corner))
  back = matching(depth, tip.distance_to(stone.corner_before(corner)))
  Bite { corner, back, ahead: hundredths(touch.share) }
}

fn bite_at_end(stone: Stone, touch: Touch) -> Bite {
  corner = after(touch.side, stone.sides())
  tip = stone.corners[corner]
  depth = (1.0 - touch.share) * tip.distance_to(stone.corner_before(corner))
  ahead = matching(depth, tip.distance_to(stone.corner_after(corner)))
  Bite { corner, back: hundredths(1.0 - touch.share), ahead }
}

// The cut comes out as far from the corner as it went in, but no more than halfway along that side.
fn matching(depth: F64, side_length: F64) -> Share { hundredths(min(depth / side_length, 0.5)) }

fn hundredths(share: F64) -> Share { (share * 100.0).round().to_int_clamped(1, 99) }

fn bears_on(chip: [Vector], pivot: Vector) -> Bool {
  lies_between(pivot, chip[0], chip[1]) or lies_between(pivot, chip[1], chip[2])
}

fn lies_between(point: Vector, start: Vector, end: Vector) -> Bool {
  point.distance_to(start) + point.distance_to(end) < start.distance_to(end) + 1e-9
}
