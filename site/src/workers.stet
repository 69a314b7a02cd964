// The workers that the miller thinks on. They're fetched as the page opens, and then kept for good,
// since a new one would need the connection.
import worker
import ./quick_miller
import ./rules/layout { Layout }
import ./rules/miller
import ./rules/plan { Step }

// A timer can be late, and he has to give up on the connection within two seconds.
const longest_wait = 1800ms

// Only the latest question is answered.
type Question = unasked | waiting(Layout) | under_way(Layout) | answered(List<Step>)

var question = Question.unasked
var ready_count = 0

// The miller's steps. If no worker has come, the page finds the same ones, and pauses meanwhile.
pub fn advise(stuck: Layout) -> List<Step> {
  await race(() => { await until @ready_count > 0 }, () => await sleep(longest_wait))
  if @ready_count > 0 {
    @question = :waiting(stuck)

    // Only a panic ends the workers.
    await until @question is :answered(_) or @ready_count == 0
    if @question is :answered(steps) { return steps }
  }

  miller.advise(stuck.hill, stuck.pieces)
}

// Stopping a search would end its worker. So one that's called off runs to its end, and the other
// worker takes the next question.
task keep_two {
  _ = await all(() => await keep_one(), () => await keep_one())
}

fn keep_one() {
  loop {
    // A short search shows that the Wasm has come too.
    if await worker.keep(() => quick_miller.advise(:bank, [])) is some(kept) { await answer(kept) }
    await sleep(1s)
  }
}

fn answer(take kept: worker.Kept<List<Step>>) {
  @ready_count += 1
  on_exit(() => @ready_count -= 1)
  loop {
    await until @question is :waiting(_)
    :waiting(stuck) = @question else continue
    @question = :under_way(stuck)
    steps = await kept.run(_ => quick_miller.advise(stuck.hill, stuck.pieces))
    if @question == :under_way(stuck) { @question = :answered(steps) }
  }
}
