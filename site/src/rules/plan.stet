// The miller's plan. Whatever proposed its steps, it's checked here by rolling each of its layouts.
import ./layout { Layout }
import ./piece { Piece }

pub type Step = add(Piece) | move(from: Piece, to: Piece) | remove(Piece)

// The piece that a step takes up, and the one that it leaves.
pub fn Step.before(self) -> Piece? {
  if self is :move(piece, _) | :remove(piece) { piece } else { none }
}

pub fn Step.after(self) -> Piece? {
  if self is :add(piece) | :move(_, piece) { piece } else { none }
}

pub fn Step.pieces(self) -> List<Piece> { [@before(), @after()].filter_map(piece => piece) }

// It's none if the piece isn't there, or there's none to spare, or it can't go just where it's
// sent.
pub fn after_step(take changed: Layout, step: Step) -> Layout? {
  claim if result is some(after) { is_after_step(old changed, step, after) }

  match step {
    :add(piece) => if not piece.is_allowed(changed.hill) or not changed.add(piece) { return none }
    :move(from, to) => {
      if from.kind() != to.kind() or not to.is_allowed(changed.hill) { return none }
      changed.move(try changed.pieces.find(from), to)
    }
    :remove(piece) => changed.remove(try changed.pieces.find(piece))
  }

  changed
}

// A step changes the one piece that it names, and no other.
spec fn is_after_step(before: Layout, step: Step, after: Layout) -> Bool {
  (was, now) = (before.pieces, after.pieces)
  after.hill == before.hill and match step {
    :add(piece) => now == was + [piece]
    :move(from, to) => now.size == was.size and any at in 0..was.size {
      was[at] == from and now[at] == to and every i in 0..was.size { i == at or now[i] == was[i] }
    }
    :remove(piece) => now.size == was.size - 1 and any at in 0..was.size {
      was[at] == piece and every i in 0..now.size {
        now[i] == was[if i < at { i } else { i + 1 }]
      }
    }
  }
}

// Each step leads from the layout that has its position to the next one.
pub type Plan {
  pub readonly layouts: List<Layout>,
  pub readonly steps: List<Step>,
  pub readonly kilograms: Int,
  pub readonly taken: Int = 0,
}
  claim @layouts.size == @steps.size + 1 and 0 <= @taken <= @steps.size
  claim every i in 0..@steps.size { is_after_step(@layouts[i], @steps[i], @layouts[i + 1]) }
  claim 1 <= @steps.size <= @layouts[0].hill.chisels + @layouts[0].hill.ramps
  // The last layout delivers exactly the weight that's promised, and none before it arrives.
  claim @layouts[@steps.size].roll().score() == @kilograms
  claim every i in 0..@steps.size { @layouts[i].roll().score() is none }

// Follows the steps as far as the first layout that arrives. It's none if they lead to no such
// layout within the steps that the hill allows, or if the stone isn't stuck to begin with.
pub fn Plan.checked(start: Layout, proposed: [Step]) -> Plan? {
  claim if result is some(plan) { identical(plan.layouts[0], start) and plan.taken == 0 }

  if start.roll().score() is not none { return none }
  var layouts: List<Layout> = [start], steps = List<Step>()
  for step in proposed {
    if steps.size >= start.hill.chisels + start.hill.ramps { return none }
    next = try after_step(layouts[steps.size], step)
    score = next.roll().score()
    layouts.push(next)
    steps.push(step)
    if score is some(kilograms) { return Plan { layouts, steps, kilograms } }
  }

  none
}

pub fn Plan.next_step(self) -> Step? { @steps.get(@taken) }

// Returns the layout that the next step leaves.
pub fn Plan.take_step(edit self, current: Layout) -> Layout? {
  // A step is only applied to the layout that it was meant for.
  claim (result is not none) == (old @taken < @steps.size and current == @layouts[old @taken])
  claim identical(self, Plan { ..old self, taken: @taken })
  claim @taken == old @taken + (if result is none { 0 } else { 1 })
  claim if result is some(next) { identical(next, @layouts[@taken]) }

  // Whoever takes the last step gets the weight that was promised.
  claim if result is some(next) and @taken == @steps.size { next.roll().score() == @kilograms }

  if @taken >= @steps.size or current != @layouts[@taken] { return none }
  @taken += 1
  @layouts[@taken]
}
