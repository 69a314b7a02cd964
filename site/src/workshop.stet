// The hill that's being worked on, and what's set out on it.
import extra/undo
import ./advice
import ./quick_mason
import ./rules/forecast { foreseen, tag_of }
import ./rules/grip { Grip, moved }
import ./rules/hills { Hill }
import ./rules/layout { Layout }
import ./rules/piece { Piece }
import ./rules/places { suggested_ramp }
import ./rules/vector { Vector }
import ./saved

// Undo goes back through the history, and Redo goes forward.
pub type Way = back | forward

data Drag { grip: Grip, from: Vector, to: Vector }

// A drag changes nothing until it's dropped, so forgetting one is all that it takes to cancel it.
pub var settled = saved.progress.draft(saved.progress.last_hill())
var drag: Drag? = none
var history = undo.History<Layout>.new()
pub var selected: Int? = none

pub live layout = if @drag is some(held) { after_drag(@settled, held) } else { @settled }
pub live hill = @settled.hill
pub live selected_piece = @selected.map(index => @layout.pieces[index])
pub live run = @layout.roll()
pub live forecast = foreseen(@run)
pub live tags = List.filled_by(@layout.pieces.size, index => tag_of(@layout, index, @forecast))
pub live best = saved.progress.best(@hill)
pub live is_dragging = @drag is not none
pub live can_undo = @history.can_undo()
pub live can_redo = @history.can_redo()

fn after_drag(take changed: Layout, held: Drag) -> Layout {
  index = held.grip.index
  changed.move(index, moved(changed.pieces[index], held.grip.part, held.to - held.from))
  changed
}

pub fn choose_hill(chosen: Hill) {
  if chosen == @hill { return }
  saved.keep_hill(chosen)
  load(chosen)
}

// Sets out what's saved for a hill, unless that's what is here already.
pub fn load(chosen: Hill) {
  draft = saved.progress.draft(chosen)
  if draft == @settled { return }
  let_go()
  @history.clear()
  replace_layout(draft)
}

pub fn let_go() {
  @drag = none
  @selected = none
}

// Returns false if there's none of that kind left.
pub fn place(piece: Piece) -> Bool {
  var changed = copy @settled
  if not changed.add(piece) { return false }
  settle(changed)
  @selected = @settled.pieces.size - 1
  true
}

pub fn add_chisel() {
  // With a chisel to spare, it adds exactly one, and moves no other piece.
  spec was = old @settled
  claim if was.spare(:chisel) > 0 {
    @settled.pieces.size == was.pieces.size + 1
      and @settled.pieces[was.pieces.size].kind() == :chisel
      and every i in 0..was.pieces.size { @settled.pieces[i] == was.pieces[i] }
  }

  chisel = quick_mason.aimed(@hill, @settled.pieces)
  prove chisel.kind() == :chisel
  _ = place(chisel)
}

pub fn add_ramp() { _ = place(suggested_ramp(@forecast)) }

pub fn remove_selected() {
  var changed = copy @settled
  changed.remove(@selected else return)
  let_go()
  settle(changed)
}

pub fn set_out(pieces: [Piece]) {
  let_go()
  settle(Layout(@hill, pieces))
}

pub fn pick_up(held: Grip, point: Vector) {
  @selected = held.index
  @drag = Drag { grip: held, from: point, to: point }
}

pub fn drag_to(point: Vector) {
  if edit @drag is some(held) { held.to = point }
}

// A ramp rests on the ground, so up and down change its length.
pub fn nudge(offset: Vector) {
  index = @selected else return
  stretches = @settled.pieces[index].kind() == :ramp and offset.y != 0.0
  held = Grip { index, part: if stretches { :right_end } else { :whole } }
  to = if stretches { Vector(-offset.y, 0.0) } else { offset }
  settle(after_drag(@settled, Drag { grip: held, from: Vector {}, to }))
}

pub fn select_next() {
  if @settled.pieces.is_empty() { return }
  @selected = ((@selected else -1) + 1) % @settled.pieces.size
}

pub fn drop() { settle(@layout) }

pub fn retrace(way: Way) {
  let_go()
  var changed = copy @settled
  if way == :back { @history.undo(edit changed) } else { @history.redo(edit changed) }
  save_and_replace(changed)
}

// Makes a change that can be undone.
fn settle(take changed: Layout) {
  @drag = none
  if changed == @settled { return }
  @history.record(@settled)
  save_and_replace(changed)
}

// Each change that's made in this tab comes through here.
fn save_and_replace(take changed: Layout) {
  saved.keep_draft(@settled, changed.pieces)
  replace_layout(changed)
}

// Nothing else writes `settled`, so the miller's plan can't outlast the layout that it's for.
fn replace_layout(take changed: Layout) {
  advice.end()
  @settled = changed
}
