// The miller's plan, from when it's asked for until it ends.
import ./rules/plan { Plan }
import ./saved
import ./workers
import ./workshop

pub var current: Plan? = none
pub live step = @current?.next_step()
pub live is_thinking = ask.running

tested claim if @current is some(held) { held.layouts[held.taken] == workshop.settled }

// A plan that's under way goes on.
pub action ask() {
  skip if running

  // Asking saves no layout and no score.
  claim saved.keep_draft never called and saved.keep_score never called

  if @current is not none { return }
  stuck = workshop.settled
  steps = await workers.advise(stuck)
  @current = Plan.checked(stuck, steps) else panic("the miller's own layout always arrives")
}

// The workshop calls this at every change to the layout.
pub fn end() {
  ask.stop()
  @current = none
}

pub fn take_step() {
  var going_on = @current else return
  next = going_on.take_step(workshop.settled) else return
  workshop.set_out(next.pieces)
  @current = going_on
}
