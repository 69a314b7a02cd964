// Whether the stone tips onward or rocks back, and how much spin it keeps when it lands.
import ./stone { Stone }
import ./vector { Pose, Vector }

const gravity = 1500.0

pub table Heading | sign: F64 {
  onward          | 1.0
  back            | -1.0
}

pub fn Heading.reversed(self) -> Heading {
  if self == :onward { :back } else { :onward }
}

pub type Verdict = tips | rocks_back

// How the stone stands on the point that it's turning about. Its center is `lead` past that pivot,
// in the way that it's heading, and `height` above it. `inertia` is about the pivot.
pub data Balance { lead: F64, height: F64, inertia: F64 }

pub fn Balance.of(stone: Stone, pose: Pose, pivot: Vector, heading: Heading) -> Balance {
  arm = pose.place(stone.center) - pivot
  Balance { lead: arm.x * heading.sign, height: -arm.y, inertia: stone.inertia + arm.dot(arm) }
}

fn Balance.reach(self) -> F64 { (@lead * @lead + @height * @height).sqrt() }

// The spin that would just lift the center to right above the pivot, in radians a second.
pub fn Balance.spin_needed(self) -> F64 {
  if @lead > 0.0 { return 0.0 }
  (2.0 * gravity * max(@reach() - @height, 0.0) / @inertia).sqrt()
}

// Every swing is decided here, from nothing but how the present shape stands and how fast it turns.
pub fn Balance.verdict(self, spin: F64) -> Verdict {
  // A stone never hangs with its weight past the pivot, and never climbs over it from a standstill.
  claim if @lead > 0.0 { result == :tips }
  claim if @lead <= 0.0 and spin == 0.0 { result == :rocks_back }

  // Otherwise it tips if its spin has the energy to lift its center to right above the pivot, and
  // rocks back if not. The margin is for rounding, and a standing square's climb is some 27,000.
  spec energy = @inertia * spin * spin / 2.0
  spec climb = gravity * ((@lead * @lead + @height * @height).sqrt() - @height)
  spec is_climbing = @lead <= 0.0 and @is_in_range(spin)
  claim if is_climbing and energy > climb + 0.001 { result == :tips }
  claim if is_climbing and energy < climb - 0.001 { result == :rocks_back }

  if @lead > 0.0 or spin > @spin_needed() { :tips } else { :rocks_back }
}

// Rounding can be bounded only for numbers of a known size. Tests check that rolls stay in these.
pub fn Balance.is_in_range(self, spin: F64) -> Bool {
  -200.0 <= @lead <= 200.0
    and -200.0 <= @height <= 200.0
    and 1.0 <= @inertia <= 1e5
    and 0.0 <= spin <= 1000.0
}

pub proof fn more_speed_never_hurts(balance: Balance, slow: F64, fast: F64) {
  require slow <= fast
  claim if balance.verdict(slow) == :tips { balance.verdict(fast) == :tips }
}

// How far a stone that rocks back turns before its spin runs out.
pub fn Balance.angle_to_stall(self, spin: F64) -> F64 {
  stall_height = @height + @inertia * spin * spin / (2.0 * gravity)
  max((-@lead).atan2(@height) - (stall_height / @reach()).clamp(-1.0, 1.0).acos(), 0.0)
}

// The spin after turning further by `angle`. Height is traded for speed, and nothing is lost.
pub fn Balance.spin_after(self, spin: F64, angle: F64) -> F64 {
  drop = @height - (@height * angle.cos() - @lead * angle.sin())
  max(spin * spin + 2.0 * gravity * drop / @inertia, 0.0).sqrt()
}

// The share of its spin that the stone keeps when it comes down on a new pivot, about which its
// angular momentum is conserved. One that runs into a wall stops dead, and doesn't bounce.
pub fn spin_kept(stone: Stone, pose: Pose, old_pivot: Vector, new_pivot: Vector) -> F64 {
  center = pose.place(stone.center)
  (old_arm, new_arm) = (center - old_pivot, center - new_pivot)
  max(stone.inertia + old_arm.dot(new_arm), 0.0) / (stone.inertia + new_arm.dot(new_arm))
}
