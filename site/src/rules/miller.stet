// How the miller finds his steps. He rolls each layout that he thinks of all the way, so he sees
// the last stretch.
import ./hills { Hill }
import ./layout { Layout }
import ./piece { Piece, in_order, of_kind }
import ./places { chisels_up_to, ramps_up_to }
import ./plan { Plan, Step, after_step }
import ./run { Run }

const longest_nudge = 20

// His search is bounded by counts and not by the clock, so the same layout gets the same plan.
const longest_search = 3
const leads_followed = 2

// Most rolls have some 50 landings, but a stone that gets wedged can have 1,000.
const most_landings = 100_000

// Up, down, left and right, which is the order that settles a tie.
const directions = [(0, -1), (0, 1), (-1, 0), (1, 0)]

// The steps that he proposes for a stone that sticks.
pub fn advise(hill: Hill, pieces: List<Piece>) -> List<Step> {
  start = Layout(hill, pieces)
  if nudges(start).first_where(step => delivers(start, step)) is some(step) { return [step] }
  long_way = without_needless(start, steps_to_own_layout(start))

  // Only his own layouts are sure to leave two stars for the player to win.
  if pieces.is_empty() { return long_way }
  short_way(start, min(longest_search, long_way.size)) else long_way
}

fn delivers(start: Layout, step: Step) -> Bool {
  after_step(start, step) is some(changed) and changed.roll().has_arrived
}

// Every straight move of one chisel, in the order that he prefers them.
fn nudges(start: Layout) -> List<Step> {
  var steps = List<Step>()
  chisels = of_kind(in_order(start.pieces), :chisel)
  for length in 1..=longest_nudge {
    for chisel in chisels {
      for (across, down) in directions {
        steps.push(:move(chisel, chisel.shifted(across * length, down * length)))
      }
    }
  }

  steps
}

// Some steps, the layout that they leave, and the x at which its stone ends up.
data Lead { steps: List<Step>, layout: Layout, reach: F64 }

// Tries each single change, and then each further change to the few that got the stone furthest.
fn short_way(start: Layout, most_steps: Int) -> List<Step>? {
  var leads: List<Lead> = [Lead { steps: [], layout: start, reach: reach_of(start.roll()) }]
  var landings = 0
  for _ in 0..most_steps {
    var found = List<Lead>()
    for lead in leads {
      for step in changes(lead.layout) {
        changed = after_step(copy lead.layout, step) else continue
        (trip, steps) = (changed.roll(), (copy lead.steps) + [step])
        if trip.has_arrived { return steps }
        landings += trip.thuds.size
        if landings >= most_landings { return none }
        reach = reach_of(trip)
        if reach > lead.reach { found.push(Lead { steps, layout: changed, reach }) }
      }
    }

    leads = found.sorted_by(lead => -lead.reach)
    leads.truncate(leads_followed)
  }

  none
}

fn reach_of(trip: Run) -> F64 { trip.last().pose.origin.x }

// Those that undo the least of the player's work come first.
fn changes(set_out: Layout) -> List<Step> {
  (trip, pieces) = (set_out.roll(), in_order(set_out.pieces))
  furthest_x = reach_of(trip).to_int_clamped() + 40
  (spans, tips) = (ramps_up_to(furthest_x), chisels_up_to(furthest_x, set_out.hill))
  var steps = (spans + tips).map(piece => Step.add(piece))

  // A chisel that cuts nothing is as good as a spare one.
  if set_out.spare(:chisel) == 0 and in_order(idle_chisels(set_out, trip)).last() is some(chisel) {
    steps += tips.map(tip => Step.move(chisel, tip))
  }

  for chisel in of_kind(pieces, :chisel) {
    for across in [-8, 8, -24, 24] {
      for down in [-8, 8, -24, 24] { steps.push(:move(chisel, chisel.shifted(across, down))) }
    }
  }

  for ramp in of_kind(pieces, :ramp) { steps += spans.map(span => Step.move(ramp, span)) }

  steps + pieces.map(piece => Step.remove(piece))
}

fn idle_chisels(set_out: Layout, trip: Run) -> List<Piece> {
  var found = List<Piece>()
  for index, piece in set_out.pieces {
    if set_out.cut_by(index, trip) is none { found.push(piece) }
  }

  of_kind(found, :chisel)
}

// A search found these. Each earns one star with few pieces, and no two of its ramps overlap, so
// the order in which they're laid can't matter.
fn own_layout(hill: Hill) -> List<Piece> {
  match hill {
    :bank => [:chisel(361, 38), :chisel(478, 110), :chisel(668, 173)]
    :ditch => [
      :chisel(261, -37), :chisel(331, -7), :chisel(394, 27), :chisel(462, 107), :ramp(783, 1018),
    ]
    :meadow => [:chisel(417, 66), :chisel(569, 169), :chisel(615, 185), :chisel(711, 222)]
    :terraces => [
      :chisel(437, 116), :chisel(570, 178), :chisel(622, 199), :chisel(800, 194), :ramp(840, 1005),
    ]
    :barrow => [
      :chisel(542, 103), :chisel(566, 116), :chisel(658, 182), :chisel(729, 248), :ramp(689, 908),
      :ramp(982, 1230),
    ]
    :rise => [
      :chisel(408, 76), :chisel(456, 116), :chisel(515, 173), :chisel(536, 155), :chisel(562, 148),
      :chisel(597, 237), :chisel(638, 265), :chisel(654, 227), :chisel(735, 315), :chisel(760, 330),
      :ramp(741, 939),
    ]
  }
}

// He moves the player's pieces before he adds any, and removes what's left over last. So each of
// the hill's pieces takes one step at most.
fn steps_to_own_layout(start: Layout) -> List<Step> {
  var unused = in_order(start.pieces)
  var missing = List<Piece>(), steps = List<Step>()
  for wanted in own_layout(start.hill) {
    if unused.find(wanted) is some(at) { _ = unused.remove(at) } else { missing.push(wanted) }
  }

  for wanted in missing {
    alike = of_kind(unused, wanted.kind())
    if alike.min_by(piece => (piece.left_x() - wanted.left_x()).abs()) is some(nearest) {
      _ = unused.remove(unused.find(nearest) else panic("it came from this list"))
      steps.push(:move(nearest, wanted))
    } else {
      steps.push(:add(wanted))
    }
  }

  steps + unused.map(piece => Step.remove(piece))
}

// Leaves out each step that the stone can arrive without, which keeps more of the player's work.
fn without_needless(start: Layout, take steps: List<Step>) -> List<Step> {
  for skipped in reverse 0..steps.size {
    if skipped >= steps.size { continue }
    if Plan.checked(start, steps[..skipped] + steps[skipped + 1..]) is some(shorter) {
      steps = shorter.steps
    }
  }

  steps
}
