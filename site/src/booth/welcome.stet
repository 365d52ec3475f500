// The booth before a ride: what the game is, and the rides to choose from.
import icons { Icon }
import ../game
import ../records
import ../ride/plan { Plan }
import ./help { Legend }

pub view Welcome() {
  <header class="marquee">
    <p class="eyebrow">"Roll up, roll up"</p>
    <h1>"Children in the " <span class="shimmer">"Foam"</span></h1>
  </header>
  <p>
    "Each child stands in a giant bubble, and the bubbles won't keep still. Air seeps through the "
    "walls, so cells with fewer than six sides shrink, and those with more swell."
  </p>
  <p>
    <strong>"Blow"</strong> " new bubbles, " <strong>"pop"</strong> " walls and "
    <strong>"rewet"</strong> " thinning films to keep everyone cozy until their turn is over. "
    "Make a child's wish come true, and they win a ribbon."
  </p>
  <section class="tickets" aria-label="Rides">
    for plan in Plan.all { <Ticket plan={plan}/> }
  </section>
  <Legend/>
  <button on.click={game.pause()}>"How to play"</button>
}

view Ticket(plan: Plan) {
  <button
    class="plain ticket ticket-{plan.name}"
    aria-label={plan.title}
    on.click={game.start(plan)}
  >
    <span>
      <strong>{plan.title}</strong>
      <small>"{plan.children} children, {plan.turn} s each"</small>
    </span>
    <span class="stub">
      "Play"
      if records.most_stars_on(plan) is some(best) {
        <small class="best">"★ {best}/{plan.most_stars()}"</small>
      }
      if records.most_ribbons_on(plan) is some(best) {
        <small class="best-ribbons"><Icon name={icons.award}/>"{best}/{plan.children}"</small>
      }
    </span>
  </button>
}
