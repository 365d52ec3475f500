// The booth during a ride: the score, and how each child in the pool is doing.
import icons { Icon }
import ../game
import ../ride/child { Child }
import ../ride/turn { Mood, full_comfort }
import ../sound
import ./toolbox { Toolbox }
import ./wishes { WishLine }

pub view Riding() {
  <header class="row">
    <h1>{game.ride.plan.title}</h1>
    <button
      class="icon ghost end"
      aria-label="Mute"
      aria-pressed={sound.is_muted}
      on.click={sound.toggle()}
    >
      if sound.is_muted { <Icon name={icons.volume_x}/> } else { <Icon name={icons.volume_2}/> }
    </button>
    <button class="icon ghost" aria-label="Pause" on.click={game.pause()}>
      <Icon name={icons.pause}/>
    </button>
  </header>
  <dl class="tally">
    <div><dt>"Waiting"</dt><dd>{game.ride.waiting()}</dd></div>
    <div><dt>"Finished"</dt><dd>{game.ride.at_stage(:done).size}</dd></div>
    <div><dt>"Stars"</dt><dd class="stars">{game.ride.stars()}</dd></div>
    <div><dt>"Ribbons"</dt><dd class="ribbons">{game.ride.ribbons()}</dd></div>
  </dl>
  <Toolbox/>
  <Roster/>
}

view Roster() {
  live riders = game.ride.at_stage(:riding)

  <section class="roster" aria-label="In the pool">
    <h2><span>"In the pool"</span><span>"Comfort"</span><span>"To go"</span></h2>
    if @riders.is_empty() { <p class="muted">"Nobody is in the pool just now."</p> }
    <ul>
      for child in @riders { <Rider child={child} mood={game.ride.mood_of(child)}/> }
    </ul>
  </section>
}

view Rider(child: Child, mood: Mood) {
  <li class.unhappy={mood != :cozy}>
    <strong class="name">{child.name}</strong>
    <span class="mood">{mood.label}</span>
    <progress
      aria-label="{child.name}'s comfort"
      max="100"
      value={(child.turn.comfort * 100).ceil_div(full_comfort)}
    ></progress>
    <span class="seconds">"{child.turn.seconds_left()} s"</span>
    <WishLine child={child}/>
  </li>
}
