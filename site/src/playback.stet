// Plays the run back. The whole trip is worked out beforehand, so all that moves here is the time.
import ./rules/hills { Hill }
import ./rules/replay
import ./saved
import ./sound
import ./workshop

// The player sets pieces out only while adjusting.
pub type Phase = adjusting | rolling | ended | replaying | paused

pub var phase = Phase.adjusting

// Seconds since the kick. It runs on after the end, so that the chips settle and the sails turn.
pub var time = 0.0

pub live is_in_replay = @phase == :replaying or @phase == :paused

// A roll and its replay keep the layout that they began with.
task follow_other_tabs {
  run while @phase == :adjusting
  restart on saved.progress

  workshop.load(workshop.hill)
}

// Leaves a roll, its result or its replay.
pub fn adjust() {
  workshop.let_go()
  @phase = :adjusting
  @time = 0.0
}

pub fn go_to(hill: Hill) {
  adjust()
  workshop.choose_hill(hill)
}

pub fn tip() {
  sound.wake()
  workshop.let_go()
  @phase = :rolling
  @time = 0.0
}

pub fn finish() {
  @phase = :ended
  @time = workshop.run.duration()
  kilograms = workshop.run.score() else return
  saved.keep_score(workshop.layout, kilograms)
  sound.ring_bell(workshop.hill.stars(kilograms))
}

pub fn play_slowly() {
  if @time >= workshop.run.duration() { @time = 0.0 }
  @phase = :replaying
}

pub fn pause_at(moment: F64) {
  @phase = :paused
  @time = moment
}

pub fn advance(seconds: F64) {
  before = @time
  match @phase {
    :adjusting | :paused => return
    :rolling | :ended => @time += seconds
    :replaying => @time = replay.advanced(workshop.run, @time, seconds)
  }

  sound.play_between(workshop.run, before, @time)
  if @phase != :ended and @time >= workshop.run.duration() { finish() }
}
