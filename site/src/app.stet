// A game in which the player keeps children comfortable inside a raft of giant bubbles.
import ./booth/help { Help }
import ./booth/results { Results }
import ./booth/riding { Riding }
import ./booth/welcome { Welcome }
import ./game
import ./keys
import ./stage { Stage }

view Page() {
  <main class="fair dark phase-{game.phase.name}" on.keydown={keys.hear_shortcut(event)}>
    <Stage/>
    // The key scrolls the booth back to its top for each phase.
    <div class="booth" key={game.phase}>
      match game.phase {
        :welcome => <Welcome/>
        :riding => <Riding/>
        :finished => <Results/>
      }
    </div>
    if game.is_paused { <Help/> }
  </main>
}
