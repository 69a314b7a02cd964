// Plays the run back. The whole trip is worked out beforehand, so all that moves here is the time.
import ./rules/hills { Hill }
import ./rules/replay
import ./saved
import ./sound
import ./workshop

pub type Phase = planning | rolling | ended | replaying | paused

pub var phase = Phase.planning

// Seconds since the kick. It runs on after the end, so that the chips settle and the sails turn.
pub var time = 0.0

pub live is_in_replay = @phase == :replaying or @phase == :paused

// A roll and its replay keep the layout that they began with.
task follow_other_tabs {
  run while @phase == :planning
  restart on saved.progress

  workshop.load(workshop.hill)
}

pub fn plan() {
  workshop.let_go()
  @phase = :planning
  @time = 0.0
}

pub fn go_to(hill: Hill) {
  plan()
  workshop.choose_hill(hill)
}

pub fn tip() {
  sound.wake()
  workshop.let_go()
  @phase = :rolling
  @time = 0.0
}

pub fn finish() {
  @phase = :ended
  @time = workshop.run.duration()
  kilograms = workshop.run.score() else return
  saved.keep_score(workshop.layout, kilograms)
  sound.ring_bell(workshop.hill.stars(kilograms))
}

pub fn play_slowly() {
  if @time >= workshop.run.duration() { @time = 0.0 }
  @phase = :replaying
}

pub fn pause_at(moment: F64) {
  @phase = :paused
  @time = moment
}

pub fn advance(seconds: F64) {
  before = @time
  match @phase {
    :planning | :paused => return
    :rolling | :ended => @time += seconds
    :replaying => @time = replay.advanced(workshop.run, @time, seconds)
  }

  sound.play_between(workshop.run, before, @time)
  if @phase != :ended and @time >= workshop.run.duration() { finish() }
}
