// Paints the page's state, from the back of the picture to the front.
import ./advice
import ./art/block
import ./art/debris
import ./art/forecast
import ./art/labels
import ./art/land
import ./art/marks
import ./art/mason
import ./art/mill
import ./art/pen { Pen }
import ./art/pieces
import ./art/plumb_line
import ./art/sky
import ./hand
import ./overlay { Note }
import ./playback
import ./rules/vector { Vector }
import ./viewport
import ./workshop

// `clock` drives only what moves for show, such as the clouds.
pub fn draw(pen: Pen, clock: F64) {
  (ground, time) = (workshop.hill.ground(), playback.time)
  sky.draw(pen, workshop.hill, clock)
  land.draw_tree(pen, clock)
  mill.draw(pen, ground, sail_angle())
  for piece in workshop.layout.pieces { pieces.draw_support(pen, workshop.hill, piece) }

  land.draw(pen, ground)
  mason.draw(pen, min(time * 5.0, 3.0 - time * 2.0).clamp(0.0, 1.0), clock)
  draw_spent_chisels(pen)
  block.draw(pen, workshop.run.stone_at(time), workshop.run.frame_at(time).pose)
  if playback.phase == :adjusting { draw_forecast(pen) }
  draw_other_pieces(pen)
  debris.draw(pen, workshop.run, ground, time)
  mill.draw_sacks(pen, ground)
  if playback.phase == :adjusting { draw_notes(pen) }
  if playback.is_in_replay { draw_replay_notes(pen) }
}

fn draw_spent_chisels(pen: Pen) {
  for index, piece in workshop.layout.pieces {
    if since_cut(index) is some(seconds) { pieces.draw_spent(pen, workshop.hill, piece, seconds) }
  }
}

fn draw_other_pieces(pen: Pen) {
  for index, piece in workshop.layout.pieces {
    if since_cut(index) is none {
      pieces.draw(pen, workshop.hill, piece, workshop.selected == index)
    }
  }
}

fn since_cut(index: Int) -> F64? {
  workshop.layout.since_cut(index, workshop.run, playback.time)
}

fn draw_forecast(pen: Pen) {
  for trail in overlay.trails { forecast.draw_trail(pen, trail) }

  forecast.draw_last_sight(pen, workshop.forecast)
  for cut in workshop.forecast.cuts { forecast.draw_cut(pen, cut, false) }

  if overlay.considered_cut is some(cut) { forecast.draw_cut(pen, cut, true) }
}

fn draw_notes(pen: Pen) {
  for note in overlay.standing_notes { tag(pen, note) }

  if advice.step is some(step) {
    marks.draw_step(pen, workshop.hill, step, 1.0 / viewport.shown.scale)
  }

  camera = viewport.shown
  pen.at(
    camera.to_world(Vector {}),
    scale: 1.0 / camera.scale,
    () => labels.draw_badges(pen, overlay.numbers),
  )
  if hand.ghost is some(chisel) and workshop.layout.spare(:chisel) > 0 {
    pen.faded(0.7, () => pieces.draw(pen, workshop.hill, chisel, false))
  }

  if overlay.considered_cut is some(cut) { tag(pen, overlay.note_on(cut)) }
}

fn draw_replay_notes(pen: Pen) {
  plumb_line.draw(pen, workshop.run, playback.time)
  if overlay.note_on_the_replay() is some(note) { tag(pen, note) }
}

fn tag(pen: Pen, note: Note) {
  labels.draw_tag(pen, note.text, note.foot, viewport.shown.scale)
}

// The mill stands idle until it has its stone.
fn sail_angle() -> F64 {
  working = playback.time - workshop.run.duration()
  if not workshop.run.has_arrived or working <= 0.0 { return 0.6 }
  0.6 + working * working / (working + 1.0)
}
