// Paints the page's state, from the back of the picture to the front.
import ./advice
import ./art/block
import ./art/debris
import ./art/land
import ./art/marks
import ./art/mason
import ./art/mill
import ./art/pen { Pen }
import ./art/pieces
import ./art/sketch
import ./art/sky
import ./hand
import ./playback
import ./rules/badges { badges }
import ./rules/forecast { foreseen, stops_in_sight }
import ./rules/piece { Piece }
import ./rules/run { Cut }
import ./rules/vector { Area, Vector }
import ./viewport
import ./words
import ./workshop

live trails = forecast.trails(workshop.forecast)

// The cut that's under consideration: the one that a click would add, or else the selected
// chisel's.
live ghost_cut = if hand.ghost is some(chisel) { cut_if_added(chisel) } else { none }

live selected_cut = if workshop.selected is some(index) {
  workshop.layout.cut_by(index, workshop.forecast)
} else {
  none
}

data Note { text: Text, foot: Vector }

live standing_notes = notes_on_the_forecast()
live numbers = badges(workshop.layout, workshop.forecast, viewport.shown, marked_areas())

fn notes_on_the_forecast() -> List<Note> {
  var notes = List<Note>()
  if stops_in_sight(workshop.forecast) {
    foot = workshop.forecast.last().pose.origin - Vector(0.0, 64.0)
    notes.push(Note { text: "Stops here", foot })
  }

  for index, piece in workshop.layout.pieces {
    if piece is :chisel(x, y) and workshop.tags[index] is some(found) {
      notes.push(Note { text: found.label, foot: Vector(F64(x) + 16.0, F64(y) - 10.0) })
    }
  }

  notes
}

// What the numbers keep clear of. They'd hop about if that included the tag that follows the mouse.
fn marked_areas() -> List<Area> {
  camera = viewport.shown
  var notes = copy @standing_notes
  if @selected_cut is some(cut) { notes.push(note_on(cut)) }
  var areas = notes.map(note => sketch.tag_area(note.text, camera.to_pixel(note.foot)))
  for piece in advice.step?.pieces() else [] {
    if piece.kind() != :chisel { continue }
    (tip, end) = piece.ends(workshop.hill)
    margin = 8.0 * camera.scale + 6.0
    areas.push(Area.around(camera.to_pixel(tip), camera.to_pixel(end), margin: margin))
  }

  areas
}

fn cut_if_added(chisel: Piece) -> Cut? {
  var trial = copy workshop.layout
  if not trial.add(chisel) { return none }
  trial.cut_by(trial.pieces.size - 1, foreseen(trial.roll()))
}

// `clock` drives only what moves for show, such as the clouds.
pub fn draw(pen: Pen, clock: F64) {
  (ground, time) = (workshop.hill.ground(), playback.time)
  sky.draw(pen, workshop.hill, clock)
  land.draw_tree(pen, clock)
  mill.draw(pen, ground, sail_angle())
  for piece in workshop.layout.pieces { pieces.draw_support(pen, workshop.hill, piece) }

  land.draw(pen, ground)
  mason.draw(pen, min(time * 5.0, 3.0 - time * 2.0).clamp(0.0, 1.0), clock)
  draw_spent_chisels(pen)
  block.draw(pen, workshop.run.stone_at(time), workshop.run.frame_at(time).pose)
  if playback.phase == :adjusting { draw_forecast(pen) }
  draw_other_pieces(pen)
  debris.draw(pen, workshop.run, ground, time)
  mill.draw_sacks(pen, ground)
  if playback.phase == :adjusting { draw_notes(pen) }
  if playback.is_in_replay { draw_replay_notes(pen) }
}

fn draw_spent_chisels(pen: Pen) {
  for index, piece in workshop.layout.pieces {
    if since_cut(index) is some(seconds) { pieces.draw_spent(pen, workshop.hill, piece, seconds) }
  }
}

fn draw_other_pieces(pen: Pen) {
  for index, piece in workshop.layout.pieces {
    if since_cut(index) is none {
      pieces.draw(pen, workshop.hill, piece, workshop.selected == index)
    }
  }
}

fn since_cut(index: Int) -> F64? {
  workshop.layout.since_cut(index, workshop.run, playback.time)
}

fn draw_forecast(pen: Pen) {
  for trail in @trails { sketch.draw_trail(pen, trail) }

  sketch.draw_last_sight(pen, workshop.forecast)
  for cut in workshop.forecast.cuts { sketch.draw_cut(pen, cut, false) }

  if (@ghost_cut else @selected_cut) is some(cut) { sketch.draw_cut(pen, cut, true) }
}

fn draw_notes(pen: Pen) {
  for note in @standing_notes { tag(pen, note) }

  if advice.step is some(step) {
    marks.draw_step(pen, workshop.hill, step, 1.0 / viewport.shown.scale)
  }

  camera = viewport.shown
  pen.at(
    camera.to_world(Vector {}),
    scale: 1.0 / camera.scale,
    () => sketch.draw_badges(pen, @numbers),
  )
  if hand.ghost is some(chisel) and workshop.layout.spare(:chisel) > 0 {
    pen.faded(0.7, () => pieces.draw(pen, workshop.hill, chisel, false))
  }

  if (@ghost_cut else @selected_cut) is some(cut) { tag(pen, note_on(cut)) }
}

fn draw_replay_notes(pen: Pen) {
  sketch.draw_balance(pen, workshop.run, playback.time)
  cut = workshop.run.cuts_by(playback.time).last() else return
  if playback.time - cut.frame.time < 0.5 { tag(pen, note_on(cut)) }
}

fn note_on(cut: Cut) -> Note {
  Note { text: words.loss(cut), foot: Vector(cut.place().x, cut.frame.pose.origin.y - 68.0) }
}

fn tag(pen: Pen, note: Note) {
  sketch.draw_tag(pen, note.text, note.foot, viewport.shown.scale)
}

// The mill stands idle until it has its stone.
fn sail_angle() -> F64 {
  working = playback.time - workshop.run.duration()
  if not workshop.run.has_arrived or working <= 0.0 { return 0.6 }
  0.6 + working * working / (working + 1.0)
}
