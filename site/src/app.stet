// A game in which the player keeps children comfortable inside a raft of giant bubbles.
import ./booth/help { Help }
import ./booth/results { Results }
import ./booth/riding { Riding }
import ./booth/welcome { Welcome }
import ./foam/air { Air }
import ./foam/foam { Foam }
import ./game
import ./keys
import ./ride/ride { Ride }
import ./stage { Stage }

// No handler can go round the functions whose claims say how air seeps and how spaces merge.
claim never uses Air.seep except [Foam.seep]
claim never uses Air.merge except [Foam.pop]
claim never uses Foam.pop except [Ride.pop, Ride.tick, Foam.move]

view Page() {
  <main class="fair dark phase-{game.phase.name}" on.keydown={keys.hear_shortcut(event)}>
    <Stage/>
    // The key scrolls the booth back to its top for each phase.
    <div class="booth" key={game.phase}>
      match game.phase {
        :welcome => <Welcome/>
        :riding => <Riding/>
        :finished => <Results/>
      }
    </div>
    if game.is_paused { <Help/> }
  </main>
}
