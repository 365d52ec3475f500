// The booth after a ride: what each child thought of it, and what to do next.
import icons { Icon }
import ../game
import ../keepsake { save_portrait }
import ../records
import ../ride/child { Child }
import ./wishes { WishLine }

pub view Results() {
  live plan = game.ride.plan

  <header class="marquee">
    <p class="eyebrow">"{@plan.title} · Raft {game.ride.raft}"</p>
    <h1 class="stars">"{game.ride.stars()} of {@plan.most_stars()} stars"</h1>
    <p class="ribbons">"{game.ride.ribbons()} of {@plan.children} ribbons"</p>
  </header>
  if records.most_stars_on(@plan) is some(stars) {
    <p class="best">
      "Your best on this ride: {stars.with_noun("star", "stars")}"
      if records.most_ribbons_on(@plan) is some(ribbons) {
        " and {ribbons.with_noun("ribbon", "ribbons")}"
      }
    </p>
  }
  <p class="muted">
    "A whole turn earns one star. It earns two if it was 70% cozy, and three at 90%."
  </p>
  <div class="choices">
    if @plan.next() is some(next) {
      <button class="primary" on.click={game.start(next)}>"Next: {next.title}"</button>
    }
    <button on.click={game.start(@plan)}>"Ride again"</button>
    <button on.click={game.replay()}>"Same raft again"</button>
    <button on.click={game.show_welcome()}>"All rides"</button>
    <SaveButton/>
  </div>
  <ul class="verdicts" aria-label="Each child's stars and wish">
    for child in game.ride.children { <Verdict child={child}/> }
  </ul>
}

view SaveButton() {
  var has_failed = false

  fn save() {
    portrait = game.portrait else return
    @has_failed = not await save_portrait(portrait, game.time)
  }

  <button on.click={await save()}>
    <Icon name={icons.camera}/>"Save the portrait"
  </button>
  if @has_failed {
    <p class="whole muted" role="alert">"This browser couldn't make the picture."</p>
  }
}

view Verdict(child: Child) {
  live stars = child.turn.stars()
  live trouble = if child.turn.longest_trouble() is some(mood) {
    "Longest trouble: {mood.label}"
  } else {
    "No trouble"
  }

  <li>
    <strong>{child.name}</strong>
    if @stars == 0 {
      <span class="muted">"left early"</span>
    } else {
      <span class="stars" role="img" aria-label={@stars.with_noun("star", "stars")}>
        {"★".repeat(@stars)}
      </span>
    }
    <p class="reason muted">"{child.turn.cozy_percent()}% cozy · {@trouble}"</p>
    <WishLine child={child}/>
  </li>
}
