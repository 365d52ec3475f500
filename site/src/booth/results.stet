// The booth after a ride: what each child thought of it, and what to do next.
import ../game
import ../ride/child { Child }

pub view Results() {
  live plan = game.ride.plan

  <header class="marquee">
    <p class="eyebrow">{@plan.title}</p>
    <h1 class="stars">"{game.ride.stars()} of {@plan.most_stars()} stars"</h1>
  </header>
  <p class="muted">
    "A whole turn earns one star. It earns two if it was 70% cozy, and three at 90%."
  </p>
  <div class="choices">
    if @plan.next() is some(next) {
      <button class="primary" on.click={game.start(next)}>"Next: {next.title}"</button>
    }
    <button on.click={game.start(@plan)}>"Ride again"</button>
    <button on.click={game.show_welcome()}>"All rides"</button>
  </div>
  <ul class="verdicts" aria-label="Each child's stars">
    for child in game.ride.children { <Verdict child={child}/> }
  </ul>
}

view Verdict(child: Child) {
  live stars = child.turn.stars()

  <li>
    <strong>{child.name}</strong>
    if @stars == 0 {
      <span class="muted">"left early"</span>
    } else {
      <span class="stars" role="img" aria-label={@stars.with_noun("star", "stars")}>
        {"★".repeat(@stars)}
      </span>
    }
  </li>
}
