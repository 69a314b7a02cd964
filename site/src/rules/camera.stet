// Which part of the hillside is on the canvas.
import ./vector { Area, Vector }

// The part of the world that's worth looking at.
const world_middle = Vector(815.0, 195.0)
const world_size = Vector(1690.0, 790.0)

const closest_scale = 4.0

// Below this, the block is too small to work on.
const smallest_working_scale = 0.5

// The block's corners stay below this in their first swing.
const top_of_swing = -120.0

// What's this many pixels from every edge of the canvas is well in view.
pub const edge_room = 20.0

// `size` is the canvas's, and `scale` is how many of its pixels a unit of the world takes.
pub data Camera { size: Vector, center: Vector, scale: F64 }

// The whole hill if there's room for it, and otherwise its top.
pub fn Camera.home(size: Vector) -> Camera {
  scale = if widest_scale(size) < smallest_working_scale { 0.66 } else { widest_scale(size) }
  y = min(60.0, top_of_swing + size.y / 2.0 / scale)
  Camera { size, center: Vector(330.0, y), scale }.confined()
}

// The whole hill just fits on the canvas at this scale.
pub fn widest_scale(size: Vector) -> F64 { min(size.x / world_size.x, size.y / world_size.y) }

pub fn Camera.to_world(self, pixel: Vector) -> Vector { @center + (pixel - @size / 2.0) / @scale }
pub fn Camera.to_pixel(self, point: Vector) -> Vector { (point - @center) * @scale + @size / 2.0 }

pub fn Camera.looking_at(self, center: Vector, scale: F64) -> Camera {
  Camera { size: @size, center, scale }.confined()
}

pub fn Camera.widest(self, center: Vector) -> Camera { @looking_at(center, widest_scale(@size)) }

// This view on another canvas. Home stays home, and the whole hill stays whole.
pub fn Camera.resized(self, size: Vector) -> Camera {
  if size == @size { return self }
  if self == Camera.home(@size) { return Camera.home(size) }
  scale = if @shows_all() { widest_scale(size) } else { @scale }
  Camera { size, center: @center, scale }.confined()
}

// The slow replay keeps the stone in the middle, clear of the cards, even at the ends of the hill.
pub fn Camera.close_up(size: Vector, stone: Vector) -> Camera {
  Camera { size, center: stone, scale: min(size.x, size.y) / 300.0 }
}

// Moves and zooms so that what was under the pixel `from` is under `to`.
pub fn Camera.dragged(self, from: Vector, to: Vector, zoom: F64) -> Camera {
  scale = @looking_at(@center, @scale * zoom).scale
  center = @to_world(from) - (to - @size / 2.0) / scale

  // A wide view takes in more than the world, and the player may close in on any of what it shows.
  offset = @center - world_middle
  seen = Vector(offset.x.abs(), offset.y.abs()) * 2.0 + @size / @scale
  extent = Vector(max(world_size.x, seen.x), max(world_size.y, seen.y))
  Camera { size: @size, center, scale }.confined(extent: extent)
}

pub fn Camera.has_well_in_view(self, point: Vector) -> Bool {
  pixel = @to_pixel(point)
  edge_room <= pixel.x <= @size.x - edge_room and edge_room <= pixel.y <= @size.y - edge_room
}

pub fn Camera.shows_all(self) -> Bool {
  seen = Area.around(@to_world(Vector {}), @to_world(@size), margin: 1.0)
  seen.holds(Area.around(world_middle - world_size / 2.0, world_middle + world_size / 2.0))
}

pub fn Camera.toward(self, target: Camera, share: F64) -> Camera {
  scale = @scale + (target.scale - @scale) * share
  Camera { size: target.size, center: @center.toward(target.center, share), scale }
}

fn Camera.confined(self, extent: Vector = world_size) -> Camera {
  scale = max(min(@scale, closest_scale), widest_scale(@size))
  room = (extent - @size / scale) / 2.0
  offset = @center - world_middle
  center = world_middle + Vector(within(offset.x, room.x), within(offset.y, room.y))
  Camera { size: @size, center, scale }
}

fn within(offset: F64, room: F64) -> F64 {
  if room > 0.0 { offset.clamp(-room, room) } else { 0.0 }
}
