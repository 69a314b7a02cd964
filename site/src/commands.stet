// Everything that a button or a key can do. Both go through `perform`, so they can't disagree.
import ./advice
import ./playback
import ./rules/layout { Layout }
import ./viewport
import ./workshop

pub table Command | label: Str                    | keys: Str {
  add_chisel      | "Add a chisel"                | "c"
  add_ramp        | "Add a ramp"                  | "r"
  select          | "Select the next piece"       | "p"
  remove          | "Remove the piece"            | "delete"
  clear           | "Clear the hill"              | ""
  restore         | "Bring back your best layout" | ""
  undo            | "Undo"                        | "mod+z"
  redo            | "Redo"                        | "mod+shift+z"
  tip             | "Tip the block"               | "t"
  skip            | "Skip to the end"             | "t"
  replay          | "Slow replay"                 | "s"
  show_where      | "Show where"                  | "w"
  pause           | "Pause"                       | "s"
  play            | "Play"                        | "s"
  ask             | "Ask the miller"              | "m"
  accept          | "Do it"                       | "d"
  decline         | "No thanks"                   | "x"
  next_hill       | "Next hill"                   | "n"
  adjust          | "Adjust"                      | "escape"
}

pub fn is_possible(command: Command) -> Bool {
  is_adjusting = playback.phase == :adjusting
  match command {
    :add_chisel => is_adjusting and workshop.layout.spare(:chisel) > 0
    :add_ramp => is_adjusting and workshop.layout.spare(:ramp) > 0
    :remove => is_adjusting and workshop.selected is not none
    :select | :clear => is_adjusting and not workshop.layout.pieces.is_empty()
    :restore => is_adjusting
      and workshop.best is some(best)
      and Layout(workshop.hill, best.pieces) != workshop.layout
    :undo => is_adjusting and workshop.can_undo
    :redo => is_adjusting and workshop.can_redo
    :tip => is_adjusting
    :skip => playback.phase == :rolling or playback.is_in_replay
    :replay => playback.phase == :ended
    :show_where => playback.phase == :ended and workshop.run.sticking_point() is not none
    :pause => playback.phase == :replaying
    :play => playback.phase == :paused
    :ask => playback.phase == :ended and not workshop.run.has_arrived
    :accept => is_adjusting and advice.step is not none
    :decline => is_adjusting and (advice.step is not none or advice.is_thinking)
    :next_hill =>
      playback.phase == :ended and workshop.run.has_arrived and workshop.hill.next() is not none
    :adjust => true
  }
}

pub fn perform(command: Command) {
  if not is_possible(command) { return }
  match command {
    :add_chisel => workshop.add_chisel()
    :add_ramp => workshop.add_ramp()
    :select => workshop.select_next()
    :remove => workshop.remove_selected()
    :clear => workshop.set_out([])
    :restore => workshop.set_out(workshop.best?.pieces else return)
    :undo => workshop.retrace(:back)
    :redo => workshop.retrace(:forward)
    :tip => playback.tip()
    :skip => playback.finish()
    :replay | :play => playback.play_slowly()
    :show_where => playback.pause_at(workshop.run.sticking_point()?.time else return)
    :pause => playback.pause_at(playback.time)
    :ask => {
      playback.adjust()
      advice.ask()

      // The viewport reveals a new step by itself, but not one that's asked for again.
      viewport.reveal_step()
    }
    :accept => advice.take_step()
    :decline => advice.end()
    :next_hill => playback.go_to(workshop.hill.next() else return)
    :adjust => playback.adjust()
  }

  viewport.reveal_selected()
}
