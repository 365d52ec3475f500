// How to read the pool and what to do about it. Opening this pauses the ride.
import widgets/dialog { Dialog }
import widgets/shortcuts
import ../game
import ../keys
import ../ride/wish { close_enough_seconds, ribbon_seconds }
import ./wishes { WishIcon }

pub view Legend() {
  <ul class="legend">
    <li><b class="shrinking">"5▾"</b> "Fewer than six sides: shrinking"</li>
    <li><b class="growing">"7▴"</b> "More than six sides: swelling"</li>
    <li><b>"›"</b> "Air seeping to a lower pressure"</li>
    <li><b class="swatch"></b> "A wall that's drying"</li>
    <li><b class="swatch thin"></b> "A wall that's about to burst"</li>
    <li><b class="dial"></b> "How much of a turn has gone by"</li>
  </ul>
}

pub view Help() {
  live is_riding = game.phase == :riding

  <Dialog
    class="help"
    aria-label="How to play"
    on.close={game.resume()}
    on.keydown={keys.hear_shortcut_in_pause(event)}
  >
    <h2>
      if @is_riding { "Paused" } else { "How to play" }
    </h2>
    <div class="columns">
      <Advice/>
      <div class="stack">
        <Legend/>
        <div class="keyboard stack">
          <shortcuts.Sheet commands={keys.commands}/>
          <p class="muted">"The arrow keys aim, and Space presses."</p>
        </div>
      </div>
    </div>
    <Wishes/>
    <footer class="row">
      <button class="primary" autofocus on.click={game.resume()}>
        if @is_riding { "Carry on" } else { "Got it" }
      </button>
      if @is_riding {
        <button on.click={game.show_welcome()}>"Leave this ride"</button>
      }
    </footer>
  </Dialog>
}

view Advice() {
  <dl class="remedies">
    <dt>"Outside!"</dt>
    <dd>"Their turn has stopped. Blow a bubble round them, and a thread will reel it in."</dd>
    <dt>"Too tight!"</dt>
    <dd>"Pop a wall to join a small neighbor, or blow them a new bubble."</dd>
    <dt>"Too big!"</dt>
    <dd>
      "Blow them a bubble of their own, or pop a wall to let in a friend who's short of room."
    </dd>
    <dt>"Plan ahead"</dt>
    <dd>
      "A cell with six sides keeps its size, and a bubble blown beside a cell gives it more sides. "
      "Children rub their own walls thin, and go home early if their comfort runs out."
    </dd>
  </dl>
}

view Wishes() {
  <section class="wishes" aria-label="Wishes">
    <h3>"Wishes"</h3>
    <p>
      "A child wins a ribbon by being cozy with their wish true for {ribbon_seconds} seconds in all. "
      "Their sign lights up while that's counting, and its rim fills."
    </p>
    <p>
      <strong>"Close enough:"</strong>
      " a child who finishes their whole turn with at least {close_enough_seconds} seconds wins the "
      "ribbon as they leave. Going home early isn't finishing. Two friends win together, as soon as "
      "either one finishes."
    </p>
    <dl class="remedies">
      <div>
        <dt><WishIcon wish={:with_friend(1)}/>"With a friend"</dt>
        <dd>
          "Two friends, whose hearts match, want to share a cell. Pop the wall between them, "
          "before either one leaves."
        </dd>
      </div>
      <div>
        <dt><WishIcon wish={:six_sides}/>"Six sides"</dt>
        <dd>
          "Their cell needs exactly six. Blow a bubble just outside a corner to add one, or pop "
          "the wall between two of its neighbors to take one away."
        </dd>
      </div>
      <div>
        <dt><WishIcon wish={:tucked_in}/>"Tucked in"</dt>
        <dd>
          "None of their walls may touch the water. Blow them a bubble, and then blow more "
          "against it until it has cells on every side."
        </dd>
      </div>
    </dl>
  </section>
}
