// The few strokes that all the pictures are made of.
import browser
import math { tau }
import ../rules/vector { Pose, Vector }

pub const ink = "#3a2c26"
pub const paper = "#fff9ec"

pub data Pen { context: CanvasRenderingContext2D }

// Makes points from a list that goes x, y, x, y and so on.
pub fn points(numbers: [F64]) -> List<Vector> {
  List.filled_by(numbers.size / 2, i => Vector(numbers[2 * i], numbers[2 * i + 1]))
}

// A number from 0 to 1 that looks random, but is the same in every frame.
pub fn scatter(index: Int, salt: Int) -> F64 {
  ((F64(index) * 12.9898 + F64(salt) * 78.233).sin() * 43758.5453).floor_mod(1.0)
}

fn Pen.trace(self, path: [Vector]) {
  @context.begin_path()
  for point in path { @context.line_to(point.x, point.y) }
}

pub fn Pen.fill(self, shape: [Vector], color: Str) {
  @trace(shape)
  @context.fill_style = color
  @context.fill()
}

pub fn Pen.line(self, path: [Vector], color: Str, width: F64) {
  @trace(path)
  @stroke(color, width)
}

pub fn Pen.outline(self, shape: [Vector], color: Str, width: F64) {
  @trace(shape)
  @context.close_path()
  @stroke(color, width)
}

// A filled shape with a line of ink round it.
pub fn Pen.shape(self, shape: [Vector], color: Str, width: F64 = 1.6) {
  @fill(shape, color)
  @outline(shape, ink, width)
}

pub fn Pen.disc(self, center: Vector, radius: F64, color: Str) {
  @context.begin_path()
  @context.arc(center.x, center.y, radius, 0, tau)
  @context.fill_style = color
  @context.fill()
}

pub fn Pen.ring(self, center: Vector, radius: F64, color: Str, width: F64) {
  @context.begin_path()
  @context.arc(center.x, center.y, radius, 0, tau)
  @stroke(color, width)
}

fn Pen.stroke(self, color: Str, width: F64) {
  @context.stroke_style = color
  @context.line_width = width
  @context.stroke()
}

// Draws with the origin moved, turned and scaled.
pub fn Pen.at(self, origin: Vector, draw: fn(), angle: F64 = 0.0, scale: F64 = 1.0) {
  @context.save()
  @context.translate(origin.x, origin.y)
  @context.rotate(angle)
  @context.scale(scale, scale)
  draw()
  @context.restore()
}

pub fn Pen.posed(self, pose: Pose, draw: fn()) { @at(pose.origin, draw, angle: pose.angle) }

pub fn Pen.inside(self, shape: [Vector], draw: fn()) {
  @context.save()
  @trace(shape)
  @context.clip()
  draw()
  @context.restore()
}

pub fn Pen.dashed(self, length: F64, draw: fn()) {
  @context.save()
  @context.line_cap = :butt
  @context.set_line_dash([length, length * 0.6])
  draw()
  @context.restore()
}

pub fn Pen.faded(self, opacity: F64, draw: fn()) {
  @context.save()
  @context.global_alpha = @context.global_alpha * opacity.clamp(0.0, 1.0)
  draw()
  @context.restore()
}
