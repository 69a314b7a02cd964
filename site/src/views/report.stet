// The card in the corner of the hillside, which says how things stand.
import icons { Icon }
import ../advice
import ../playback
import ../rules/forecast { stops_in_sight }
import ../rules/plan { Plan }
import ../words
import ../workshop
import ./replay { Commentary }
import ./stars { Stars }
import ./toolbar { Button }

pub view Report() {
  <section class="report" role="status">
    match playback.phase {
      :adjusting => <Adjusting/>
      :rolling => <h2>"There it goes…"</h2>
      :ended => <Outcome/>
      :replaying | :paused => <Commentary/>
    }
  </section>
}

view Adjusting() {
  if advice.is_thinking {
    <h2>"The miller is thinking…"</h2>
    <div class="choices"><Button command={:decline}><Icon name={icons.x}/></Button></div>
  } else if advice.current is some(plan) {
    <MillersPlan plan={plan}/>
  } else {
    <h2>{workshop.hill.title}</h2>
    <p>{words.introduction(workshop.hill)}</p>
    <Outlook/>
  }
}

view Outlook() {
  <p class="outlook" class.good={not stops_in_sight(workshop.forecast)}>
    {words.outlook(workshop.forecast)}
  </p>
}

view MillersPlan(plan: Plan) {
  if plan.next_step() is some(step) {
    <h2>"Step {plan.taken + 1} of {plan.steps.size}"</h2>
    <p>{words.instruction(step)}</p>
    <p>"The miller promises {plan.kilograms} kg in the end."</p>
    <div class="choices">
      <Button command={:accept} class="primary"><Icon name={icons.check}/></Button>
      <Button command={:decline}><Icon name={icons.x}/></Button>
    </div>
  } else {
    <h2>"That should do it."</h2>
    <p>"The miller promises {plan.kilograms} kg."</p>
    <Outlook/>
  }
}

view Outcome() {
  live sides = workshop.run.stone_at(workshop.run.duration()).sides()

  if workshop.run.score() is some(kilograms) {
    <h2>"{kilograms} kg delivered" <Stars count={workshop.hill.stars(kilograms)}/></h2>
    <p>"A millstone with {@sides} sides. {words.next_star(workshop.hill, kilograms)}"</p>
  } else {
    <h2>"Stuck, {words.shortfall(workshop.run)}"</h2>
    <p>"With {@sides} sides, {words.how_it_stuck(workshop.run)}."</p>
    if words.why_it_stuck(workshop.run) is some(reason) {
      <p>{reason}</p>
      <div class="choices"><Button command={:show_where}><Icon name={icons.search}/></Button></div>
    }
  }
}
