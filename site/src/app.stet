// A game in which the player keeps children comfortable inside a raft of giant bubbles.
import ./booth/results { Results }
import ./booth/riding { Riding }
import ./booth/welcome { Welcome }
import ./game
import ./stage { Stage }

view Page() {
  <main class="fair dark phase-{game.phase.name}">
    <Stage/>
    <div class="booth">
      match game.phase {
        :welcome => <Welcome/>
        :riding => <Riding/>
        :finished => <Results/>
      }
    </div>
  </main>
}
