// The record of one trip down the hill. The forecast, the roll and the replay all read the same
// one.
import ./stone { Stone }
import ./vector { Pose, Vector }

// No cut comes sooner than this after another, and nor does the end of the run. So each has a time
// of its own, at which the replay can show it.
pub const cut_seconds = 0.025

// The stone came here from the frame before by turning about `pivot`. `spin` is negative while it's
// rocking back.
pub data Frame { time: F64, pose: Pose, pivot: Vector, spin: F64 }

// `chisel` is a position in the list of chisels, and `chip` is measured as the stone's corners are.
pub data Cut { frame: Frame, chisel: Int, chip: List<Vector>, kilograms: Int, rest: Stone }

pub fn Cut.chip_center(self) -> Vector { (@chip[0] + @chip[1] + @chip[2]) / 3.0 }

// Where on the hillside the chip came off.
pub fn Cut.place(self) -> Vector { @frame.pose.place(@chip_center()) }

// A landing, and the spin that it cost.
pub data Thud { time: F64, point: Vector, force: F64 }

// A swing that the stone didn't finish. It began at `time`, and turned on `corner`, which is
// measured as the stone's corners are. That's none if a side was turning on an edge of the ground.
pub data Stall { time: F64, corner: Vector? }

pub data Run {
  frames: List<Frame>,
  cuts: List<Cut> = [],
  thuds: List<Thud> = [],
  // The first swing in which the stone's spin ran out.
  stall: Stall? = none,
  has_arrived: Bool = false,
} where frames.size >= 1

pub fn Run.last(self) -> Frame { @frames[@frames.size - 1] }
pub fn Run.duration(self) -> F64 { @last().time }

pub fn Run.cuts_by(self, time: F64) -> [Cut] {
  @cuts[..@cuts.partition_point(cut => cut.frame.time <= time)]
}

pub fn Run.stone_at(self, time: F64) -> Stone { stone_after(@cuts_by(time)) }

pub fn stone_after(cuts: [Cut]) -> Stone {
  if cuts.last() is some(cut) { cut.rest } else { Stone.block() }
}

// Each cut slices the stone that the one before it left, and reports just the weight that it took.
pub spec fn are_in_sequence(cuts: [Cut]) -> Bool {
  every i in 0..cuts.size {
    whole = if i == 0 { Stone.block() } else { cuts[i - 1].rest }
    cuts[i].rest.is_cut_from(whole)
      and cuts[i].kilograms == whole.kilograms() - cuts[i].rest.kilograms()
  }
}

pub spec fn are_by_different_chisels(cuts: [Cut]) -> Bool {
  every later in 0..cuts.size {
    every earlier in 0..later { cuts[earlier].chisel != cuts[later].chisel }
  }
}

// This has its own figure, so that shortening `cut_seconds` can't loosen it.
pub spec fn are_spaced_out(cuts: [Cut]) -> Bool {
  every i in 1..cuts.size { not (cuts[i].frame.time < cuts[i - 1].frame.time + 0.025) }
}

// The score is the weight of the stone that's left, and there's none unless it reached the mill.
pub fn Run.score(self) -> Int? {
  if @has_arrived { stone_after(@cuts).kilograms() } else { none }
}

// A stone that's jammed may still twitch back, by too little to see.
pub fn Run.has_rocked_back(self) -> Bool { @frames.any(frame => frame.spin <= -0.04) }

// The stall to blame. There's none for a stone that arrived, or for one that stopped dead.
pub fn Run.sticking_point(self) -> Stall? {
  if not @has_arrived and @has_rocked_back() { @stall } else { none }
}

pub fn Run.frame_at(self, time: F64) -> Frame {
  index = @frames.partition_point(frame => frame.time <= time)
  if index == 0 { return @frames[0] }
  next = @frames.get(index) else return @last()
  previous = @frames[index - 1]
  share = (time - previous.time) / (next.time - previous.time)
  pose = previous.pose.swung(next.pivot, (next.pose.angle - previous.pose.angle) * share)
  Frame { time, pose, pivot: next.pivot, spin: previous.spin + (next.spin - previous.spin) * share }
}
