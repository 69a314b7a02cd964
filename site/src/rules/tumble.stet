// Rolls the block down a hill. It never slides or leaves the ground: it turns about one point until
// it lands on another, meets a chisel, or runs out of spin and rocks back.
import ./balance { Balance, Heading, spin_kept }
import ./chisel
import ./contact { Sweep, Touch }
import ./ground { Ground }
import ./run {
  Cut, Frame, Run, Stall, Thud, are_by_different_chisels, are_in_sequence, are_spaced_out,
  cut_seconds, stone_after,
}
import ./stone { Stone, block_side }
import ./vector { Pose, Vector }

// The spin that the mason's boot gives the block, and how far the block overhangs the brink.
const kick = 2.0
const overhang = 30.3

// The stone turns by no more than this from one frame to the next.
const frame_angle = 0.05

// A stone that rocks through less than this has come to rest.
const resting_angle = 0.004

// A trip takes a hundred swings or so. But a wedged stone could pass its weight from one wall to
// the other for ever, and this leaves it where it is.
const max_swings = 1000

// A stone touches the ground at fewer points than this. So if it's jammed more often in a row, it's
// going round the same ones, and is wedged for good.
const most_jams = 20

// The block starts on level ground that ends at `brink`, and arrives when its middle passes `mill`.
pub data Course { ground: Ground, chisels: List<Vector>, brink: F64, mill: F64 }

type Tumble {
  run: Run,
  now: Frame,
  stone: Stone = Stone.block(),
  heading: Heading = :onward,
  // The angle of the stone each time that its spin ran out.
  stalls: List<F64> = [],
  is_at_rest: Bool = false,
  // How many swings in a row it has been jammed.
  jams: Int = 0,
}
  // The stone that's judged and swung is always the one that the latest cut left.
  claim identical(@stone, stone_after(@run.cuts))
  claim are_in_sequence(@run.cuts)
  claim are_by_different_chisels(@run.cuts)
  claim are_spaced_out(@run.cuts)

// `ends_if_wedged` saves time, by leaving out the landings of a stone that can never move again.
pub fn roll(course: Course, ends_if_wedged: Bool = false) -> Run {
  claim are_in_sequence(result.cuts)
  claim are_by_different_chisels(result.cuts)
  claim are_spaced_out(result.cuts)

  pivot = course.ground.point_at(course.brink)
  origin = pivot + Vector(overhang - block_side / 2.0, -block_side / 2.0)
  start = Frame { time: 0.0, pose: Pose { origin, angle: 0.0 }, pivot, spin: kick }
  var tumble = Tumble { run: Run { frames: [start] }, now: start }
  for _ in 0..max_swings {
    tumble.swing(course)
    if tumble.is_at_rest or tumble.run.has_arrived { break }
    if ends_if_wedged and tumble.jams > most_jams { break }
  }

  tumble.finish_last_cut()
  tumble.run
}

// Turns the stone as far as the next thing that happens to it.
fn Tumble.swing(edit self, course: Course) {
  corners = @stone.corners.map(corner => @now.pose.place(corner))
  sweep = Sweep { corners, pivot: @now.pivot, heading: @heading }
  stance = Balance.of(@stone, @now.pose, @now.pivot, @heading)
  landing = sweep.landing(course.ground) else panic("a whole turn has to meet the ground")
  stall = stall_angle(stance, @now.spin.abs())
  free_angle = min(stall, landing.angle)
  strike = @next_strike(sweep, course.chisels, free_angle)

  // A jammed stone lands as soon as it starts to turn, and wouldn't rock back even with no spin.
  is_jammed = strike is none and landing.angle < 1e-9 and landing.angle < stall_angle(stance, 0.0)
  @jams = if is_jammed { @jams + 1 } else { 0 }
  began = @now
  @turn(stance, strike?.touch.angle else free_angle, course.mill)
  if @run.has_arrived { return }

  if strike is some(found) {
    @cut(found)
  } else if stall <= landing.angle {
    if @run.stall is none { @run.stall = stall_from(began, @stone) }
    @rock_back()
  } else {
    @land(landing.point)
  }

  @run.frames.push(@now)
}

fn stall_angle(stance: Balance, spin: F64) -> F64 {
  match stance.verdict(spin) {
    :tips => F64.infinity()
    :rocks_back => stance.angle_to_stall(spin)
  }
}

fn stall_from(start: Frame, shape: Stone) -> Stall {
  corner = shape.corners.first_where(it => start.pose.place(it).distance_to(start.pivot) < 1e-6)
  Stall { time: start.time, corner }
}

type Strike { chisel: Int, touch: Touch }

// A chisel is blunt once it has made a cut.
fn Tumble.is_sharp(self, chisel: Int) -> Bool { @run.cuts.all(cut => cut.chisel != chisel) }

fn Tumble.next_strike(self, sweep: Sweep, chisels: [Vector], within: F64) -> Strike? {
  claim if result is some(strike) { @is_sharp(strike.chisel) }

  var strikes = List<Strike>()
  for index, tip in chisels {
    if not @is_sharp(index) { continue }
    touch = sweep.touch(tip) else continue
    if touch.angle <= within { strikes.push(Strike { chisel: index, touch }) }
  }

  strikes.min_by(strike => strike.touch.angle)
}

fn Tumble.turn(edit self, stance: Balance, angle: F64, mill: F64) {
  start = @now
  steps = (angle / frame_angle).ceil().to_int_clamped()
  for step in 1..=steps {
    turned = angle * F64(step) / F64(steps)
    spin = stance.spin_after(start.spin.abs(), turned)

    // The floor keeps a stone that's almost perfectly balanced from teetering for ever.
    @now.time += angle / F64(steps) / max((spin + @now.spin.abs()) / 2.0, 0.1)
    @now.pose = start.pose.swung(start.pivot, turned * @heading.sign)
    @now.spin = spin * @heading.sign
    @run.frames.push(@now)
    @run.has_arrived = @now.pose.origin.x >= mill
    if @run.has_arrived { return }
  }
}

fn Tumble.cut(edit self, strike: Strike) {
  proved require @is_sharp(strike.chisel)

  @finish_last_cut()
  pivot = (@now.pivot - @now.pose.origin).turned(-@now.pose.angle)
  bite = chisel.bite(@stone, strike.touch, pivot)
  rest = @stone.bitten(bite)
  kilograms = @stone.kilograms() - rest.kilograms()
  @run.cuts.push(Cut {
    frame: @now,
    chisel: strike.chisel,
    chip: @stone.chip(bite),
    kilograms,
    rest,
  })

  // Cutting takes work, so a deeper cut slows the stone more.
  @now.spin *= rest.area / @stone.area
  @stone = rest
}

// The stone waits where it is, and keeps its spin, so this changes neither its path nor its score.
fn Tumble.finish_last_cut(edit self) {
  last = @run.cuts.last() else return
  if @now.time < last.frame.time + cut_seconds {
    @now.time = last.frame.time + cut_seconds
    @run.frames.push(@now)
  }
}

fn Tumble.rock_back(edit self) {
  if @stalls.last() is some(angle) { @is_at_rest = angle.is_near(@now.pose.angle, resting_angle) }
  @stalls.push(@now.pose.angle)
  @heading = @heading.reversed()
  @now.spin = 0.0
}

fn Tumble.land(edit self, point: Vector) {
  kept = spin_kept(@stone, @now.pose, @now.pivot, point)
  @run.thuds.push(Thud { time: @now.time, point, force: @now.spin.abs() * max(1.0 - kept, 0.0) })

  // A stone that rocks to and fro digs itself into the turf, and so it soon settles.
  @now.spin *= kept * 0.9.powi(@stalls.size)
  @now.pivot = point
}
