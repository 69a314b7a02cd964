// The card in the corner of the hillside, which says how things stand.
import icons { Icon }
import ../playback
import ../rules/forecast { stops_in_sight }
import ../words
import ../workshop
import ./replay { Commentary }
import ./stars { Stars }
import ./toolbar { Button }

pub view Report() {
  <section class="report" role="status">
    match playback.phase {
      :planning => {
        <h2>{workshop.hill.title}</h2>
        <p>{words.advice(workshop.hill)}</p>
        <p class="outlook" class.good={not stops_in_sight(workshop.forecast)}>
          {words.outlook(workshop.forecast)}
        </p>
      }
      :rolling => <h2>"There it goes…"</h2>
      :ended => <Outcome/>
      :replaying | :paused => <Commentary/>
    }
  </section>
}

view Outcome() {
  live sides = workshop.run.stone_at(workshop.run.duration()).sides()

  if workshop.run.score() is some(kilograms) {
    <h2>"{kilograms} kg delivered" <Stars count={workshop.hill.stars(kilograms)}/></h2>
    <p>"A millstone with {@sides} sides. {words.next_star(workshop.hill, kilograms)}"</p>
  } else {
    <h2>"Stuck, {words.shortfall(workshop.run)}"</h2>
    <p>"With {@sides} sides, {words.how_it_stuck(workshop.run)}."</p>
    if words.why_it_stuck(workshop.run) is some(reason) {
      <p>{reason}</p>
      <div class="choices"><Button command={:show_where}><Icon name={icons.search}/></Button></div>
    }
  }
}
