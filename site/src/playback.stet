// Plays the run back. The whole trip is worked out beforehand, so all that moves here is the time.
import ./rules/hills { Hill }
import ./workshop

pub type Phase = planning | rolling | ended

pub var phase = Phase.planning

// Seconds since the kick. It runs on after the end, so that the chips settle and the sails turn.
pub var time = 0.0

pub fn plan() {
  workshop.let_go()
  @phase = :planning
  @time = 0.0
}

pub fn go_to(hill: Hill) {
  plan()
  workshop.choose_hill(hill)
}

pub fn tip() {
  workshop.let_go()
  @phase = :rolling
  @time = 0.0
}

pub fn finish() {
  @phase = :ended
  @time = workshop.run.duration()
}

pub fn advance(seconds: F64) {
  if @phase == :planning { return }
  @time += seconds
  if @phase == :rolling and @time >= workshop.run.duration() { finish() }
}
