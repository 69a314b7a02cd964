import ./samples {
  chisels_at, near_miss, scattered, seeded_pairs, shuffled, the_three, twelve_chisels,
}

fn plan_for(start: Layout) -> Plan {
  Plan.checked(start, advise(start.hill, start.pieces)) else panic("he has no plan")
}

test "of two nudges that are as short, down comes before left" {
  start = Layout(:bank, the_three() + [:chisel(450, 25)])
  expect delivers(start, :move(:chisel(450, 25), :chisel(441, 25)))
  plan = plan_for(start)
  expect plan.steps == [:move(:chisel(450, 25), :chisel(450, 34))] and plan.kilograms == 878
}

test "of two nudges that are as short, he takes the chisel with the smaller x" {
  start = Layout(:bank, near_miss())
  expect delivers(start, :move(:chisel(424, 44), :chisel(424, 45)))
  plan = plan_for(start)
  expect plan.steps == [:move(:chisel(301, -71), :chisel(301, -70))] and plan.kilograms == 969
}

// The rule as it's worded: try every move, and then choose among those that arrive.
fn shortest_nudge(start: Layout) -> Step? {
  var arriving = List<((Int, Int, Int, Int), Step)>()
  for index, piece in start.pieces {
    :chisel(x, y) = piece else continue
    for by in 1..=20 {
      for rank, (to_x, to_y) in [(x, y - by), (x, y + by), (x - by, y), (x + by, y)] {
        var trial = copy start
        trial.move(index, :chisel(to_x, to_y))
        if trial.pieces[index] == :chisel(to_x, to_y) and trial.roll().score() is not none {
          arriving.push(((by, x, y, rank), :move(piece, :chisel(to_x, to_y))))
        }
      }
    }
  }

  arriving.min_by(found => found.0).map(found => found.1)
}

test "if a nudge delivers the stone, the shortest is his whole plan" (
  hill: Hill,
  seed: u8,
  across: u8,
  down: u8,
) {
  set_time_limit(120s)

  // One chisel of a layout that arrives is knocked out of place, so a nudge often mends it.
  var pieces = shuffled(own_layout(hill), seed)
  index = pieces.find_where(piece => piece.kind() == :chisel) else panic("it has no chisel")
  pieces[index] = pieces[index].shifted(Int(across) % 41 - 20, Int(down) % 41 - 20)
  start = Layout(hill, pieces)
  if start.roll().has_arrived { return }
  step = shortest_nudge(start) else return
  expect plan_for(start).steps == [step]
}

test "from an empty hill, his plan earns one star" {
  (hill, most_steps) = each(
    (Hill.bank, 5),
    (Hill.ditch, 6),
    (Hill.meadow, 8),
    (Hill.terraces, 6),
    (Hill.barrow, 10),
    (Hill.rise, 13),
  )
  plan = plan_for(Layout(hill))
  expect plan.steps.size <= most_steps and hill.stars(plan.kilograms) == 1
}

test "his own layouts arrive, in whatever order their pieces are set" (hill: Hill, seed: u8) {
  score = Layout(hill, own_layout(hill)).roll().score()
  expect score is not none
  expect Layout(hill, shuffled(own_layout(hill), seed)).roll().score() == score
}

test "he can always fall back on his own layout, even if some of it is set already" (
  hill: Hill,
  already_set: List<u8>,
  ramps: List<(u8, u8)>,
  tips: List<(u8, u8)>,
) {
  set_time_limit(120s)
  his = own_layout(hill)
  borrowed = already_set[..min(already_set.size, 3)].map(index => his[Int(index) % his.size])
  start = Layout(hill, borrowed + scattered(hill, ramps, tips).pieces)
  if start.roll().has_arrived { return }
  steps = steps_to_own_layout(start)
  expect steps.size <= hill.chisels + hill.ramps
  expect Plan.checked(start, without_needless(start, steps)) is not none
}

test "when he falls back, he keeps a ramp that will do, and a chisel that's out of the way" {
  start = Layout(:ditch, [:ramp(790, 1020)] + List.filled(5, Piece.chisel(1300, 250)))
  steps = without_needless(start, steps_to_own_layout(start))
  expect steps.size == 4 and steps.all(step => step is :move(:chisel(_, _), _))
}

test "a stone that stops dead gets a plan too" {
  expect plan_for(Layout(:rise, twelve_chisels())).steps.size <= 13
}

test "where no nudge helps but one more chisel would, the plan is one step" {
  start = Layout(:bank, the_three())
  expect shortest_nudge(start) is none and plan_for(start).steps is [:add(:chisel(_, _))]
}

test "so it is where a ramp would" {
  start = Layout(:ditch, chisels_at([(263, -87), (356, -27), (478, 99), (514, 114), (673, 191)]))
  expect delivers(start, :add(:ramp(820, 980)))
  expect plan_for(start).steps is [:add(:ramp(_, _))]
}

test "with no chisel to spare, he uses one that cuts nothing" {
  start = Layout(:bank, the_three() + chisels_at([(900, 160), (1000, 200)]))
  expect plan_for(start).steps is [:move(:chisel(1000, 200), _)]
}

test "he keeps the player's chisels if two more pieces will do" {
  tips = chisels_at([(263, -87), (356, -27), (478, 99)])
  expect plan_for(Layout(:ditch, tips)).steps is [:add(_), :add(_)]
}

// A whole search is too slow to try on hundreds of generated layouts.
test "any layout that sticks gets a plan that keeps its promise, however its pieces are listed" {
  set_time_limit(120s)
  (hill, seed) = (each(Hill.all), each(0..4))
  numbers = seeded_pairs(seed)
  var set_out = scattered(hill, numbers[..seed % 3], numbers[2..5 + 3 * seed])
  expect set_out.roll().score() is none
  var plan = plan_for(set_out)
  expect plan_for(Layout(hill, shuffled(set_out.pieces, seed))).steps == plan.steps
  while plan.take_step(set_out) is some(next) { set_out = next }

  expect set_out.roll().score() == plan.kilograms
}

// Of the layouts that a search found, this one takes him longest.
test "a stone that gets wedged gets a plan" {
  set_time_limit(120s)
  tips = chisels_at([
    (586, 176), (456, 112), (240, -61), (402, 72), (304, -23), (371, 31), (270, -1), (431, 114),
    (402, 91), (240, -38), (483, 129), (470, 151),
  ])
  start = Layout(:rise, tips + [:ramp(770, 885)])
  expect start.roll().thuds.size > 900 and plan_for(start).steps.size <= 13
}
