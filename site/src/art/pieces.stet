// Chisels and ramps.
import ../rules/ground { Ground }
import ../rules/hills { Hill }
import ../rules/piece { Piece, chisel_length }
import ../rules/vector { Vector }
import ./pen { Pen, ink, paper, points }

const timber = "#b98a55"
const glow = "#fff3a8"

// A chisel is hinged to its post this far along, and its cut knocks it round by this angle.
const hinge_share = 0.72
const knocked_angle = -0.95
const knock_seconds = 0.1

table Edge | blade: Str | handle: Str | ferrule: Str {
  sharp    | "#dfe9ef"  | "#a83f28"   | "#e9c25c"
  dull     | "#6b6f72"  | "#8a8279"   | "#77726a"
}

// The posts and props, which are drawn before the hill so that they stand in it.
pub fn draw_support(pen: Pen, hill: Hill, piece: Piece) {
  ground = hill.ground()
  (start, end) = piece.ends(hill)
  if piece.kind() == :chisel {
    post(pen, ground, start.toward(end, hinge_share) - Vector(0.0, 7.0))
  } else {
    for share in [0.2, 0.4, 0.6, 0.8] {
      post(pen, ground, start.toward(end, share) + Vector(0.0, 6.0))
    }
  }
}

fn post(pen: Pen, ground: Ground, top: Vector) {
  foot = ground.point_at(top.x) + Vector(0.0, 8.0)
  pen.line([top, foot], "#7a5a3a", 5.4)
  pen.line([top, foot], timber, 3.2)
}

pub fn draw(pen: Pen, hill: Hill, piece: Piece, is_selected: Bool) {
  (start, end) = piece.ends(hill)
  length = start.distance_to(end)
  pen.at(start, angle: (end - start).angle(), () => {
    if piece.kind() == :chisel {
      chisel(pen, :sharp, is_selected)
    } else {
      ramp(pen, length, is_selected)
    }
  })
}

// It's dull from the moment of its cut, and swings down from where it stood.
pub fn draw_spent(pen: Pen, hill: Hill, piece: Piece, since_cut: F64) {
  (tip, end) = piece.ends(hill)
  hinge = tip.toward(end, hinge_share)
  swing_left = max(1.0 - since_cut / knock_seconds, 0.0).powi(3)
  pen.at(hinge, angle: knocked_angle * (1.0 - swing_left), () => {
    pen.at(tip - hinge, () => chisel(pen, :dull, false))
  })
}

fn chisel(pen: Pen, edge: Edge, is_selected: Bool) {
  if is_selected { pen.line(points([6, 0, chisel_length - 2.0, 0]), glow, 18.0) }
  pen.shape(points([0, 0, 8, -4, 19, -3, 19, 2, 6, 2]), edge.blade, width: 1.3)
  pen.shape(points([19, -4, chisel_length, -5, chisel_length, 4, 19, 3]), edge.handle, width: 1.3)
  pen.shape(points([18, -4.4, 22, -4.4, 22, 3.4, 18, 3.4]), edge.ferrule, width: 1.1)
}

fn ramp(pen: Pen, length: F64, is_selected: Bool) {
  if is_selected { pen.line(points([0, 4, length, 4]), glow, 18.0) }
  pen.shape(points([0, 0, length, 0, length, 9, 0, 9]), "#e0b172")
  pen.line(points([length * 0.1, 3, length * 0.35, 3]), timber, 1.0)
  pen.line(points([length * 0.6, 6, length * 0.9, 6]), timber, 1.0)
  for peg in points([0, 4.5, length, 4.5]) {
    radius = if is_selected { 8.0 } else { 4.5 }
    pen.disc(peg, radius, paper)
    pen.ring(peg, radius, ink, 1.6)
  }
}
