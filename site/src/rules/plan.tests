import ./samples { the_three }

const fourth = Piece.chisel(450, 25)
const lowered = Piece.chisel(450, 34)

test "a step adds, moves or removes the piece that it names" {
  start = Layout(:ditch, [:ramp(800, 900), fourth])
  expect after_step(start, :add(lowered))?.pieces == [:ramp(800, 900), fourth, lowered]
  expect after_step(start, :move(fourth, lowered))?.pieces == [:ramp(800, 900), lowered]
  expect after_step(start, :remove(:ramp(800, 900)))?.pieces == [fourth]
}

test "a step that can't be taken just as it says is refused" {
  start = Layout(:ditch, [:ramp(800, 900), fourth])
  step = each(
    Step.add(:ramp(400, 500)),
    Step.add(:chisel(450, 900)),
    Step.move(lowered, fourth),
    Step.move(fourth, :chisel(100, 0)),
    Step.move(fourth, :ramp(400, 500)),
    Step.remove(lowered),
  )
  expect after_step(start, step) is none
}

fn two_steps() -> Plan {
  steps: List<Step> = [:add(fourth), :move(fourth, lowered), :remove(lowered)]
  Plan.checked(Layout(:bank, the_three()), steps) else panic("it was refused")
}

test "a plan ends at the first layout that arrives, and promises its weight" {
  expect two_steps().steps == [:add(fourth), :move(fourth, lowered)]
  expect two_steps().kilograms == 878
}

test "there's no plan that sticks, that's too long, or for a stone that already arrives" {
  start = Layout(:bank, the_three())
  expect Plan.checked(start, []) is none and Plan.checked(start, [:add(fourth)]) is none
  dithering: List<Step> = [:add(fourth), :remove(fourth), :add(fourth), :remove(fourth)]
  expect Plan.checked(start, dithering + [:add(lowered)])?.steps.size == 5
  expect Plan.checked(start, dithering + two_steps().steps) is none
  expect Plan.checked(Layout(:bank, the_three() + [lowered]), [:add(:chisel(700, 100))]) is none
}

test "a step is taken only from its own layout, and only once" {
  var plan = two_steps()
  (start, halfway) = (Layout(:bank, the_three()), Layout(:bank, the_three() + [fourth]))
  expect plan.take_step(halfway) is none and plan.take_step(Layout(:meadow, the_three())) is none
  expect plan.take_step(start) == halfway and plan.take_step(start) is none
  end = plan.take_step(halfway) else panic("it was refused")
  expect end.roll().score() == 878 and plan.next_step() is none and plan.take_step(end) is none
}
