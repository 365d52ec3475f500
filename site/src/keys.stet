// The keyboard. Shortcuts work anywhere, and the arrows and Space work while the pool has the
// focus.
import widgets/shortcuts { Command, Listener }
import ./foam/motion { pool_radius, tick_seconds }
import ./game
import ./hand { Tool }
import ./sound
import ./vector { Vector }

// Held arrows move the aim this far in a second.
const aim_speed = 240.0

pub type Action = choose(Tool) | aim_at_child | mute | pause

pub const commands: List<Command<Action>> = [
  Command { id: :choose(:blow), label: "Blow", keys: "1" },
  Command { id: :choose(:pop), label: "Pop", keys: "2" },
  Command { id: :choose(:rewet), label: "Rewet", keys: "3" },
  Command { id: :aim_at_child, label: "Aim at the least comfortable child", keys: "n" },
  Command { id: :mute, label: "Turn the sound off or on", keys: "m" },
  Command { id: :pause, label: "Pause", keys: "p" },
]

table arrow_direction(key: Str) -> Vector? {
  "ArrowLeft"  => Vector { x: -1.0 }
  "ArrowRight" => Vector { x: 1.0 }
  "ArrowUp"    => Vector { y: -1.0 }
  "ArrowDown"  => Vector { y: 1.0 }
  else         => none
}

var listener = Listener()
var held_arrows = Set<Text>()

pub fn hear_shortcut(event: KeyEvent) {
  if game.phase != :riding { return }
  match @listener.press(event, commands) else return {
    :choose(tool) => hand.choose(tool)
    :aim_at_child => aim_at_child()
    :mute => if not event.repeat { sound.toggle() }
    :pause => if not event.repeat { game.pause() }
  }
}

// A dialog keeps its keys from the page. The tools and the aim wait for the ride.
pub fn hear_shortcut_in_pause(event: KeyEvent) {
  if event.repeat { return }
  match @listener.press(event, commands) else return {
    :choose(_) | :aim_at_child => {}
    :mute => sound.toggle()
    :pause => game.resume()
  }
}

// The pool takes the focus, so that Space uses the tool there.
fn aim_at_child() {
  if game.ride.least_comfortable() is some(child) { hand.aim_at(child.at) }
  Window.focus("pool")
}

pub fn key_down(event: KeyEvent) {
  if game.phase != :riding or event.ctrl or event.meta or event.alt { return }
  if event.key == " " {
    if not event.repeat { hand.press() }
  } else if arrow_direction(event.key) is not none {
    @held_arrows.add(event.key)

    // The key may be let go before the next frame.
    if not event.repeat { move_aim(tick_seconds) }
  } else {
    return
  }

  event.prevent_default()
}

pub fn key_up(event: KeyEvent) {
  @held_arrows.swap_remove(event.key)
  if event.key == " " { hand.release() }
}

// A key that's let go once the pool has lost the focus is never reported to it.
pub fn release_all() {
  @held_arrows.clear()
  hand.release()
}

pub fn move_aim(seconds: F64) {
  if @held_arrows.is_empty() { return }
  var heading = Vector {}
  for key in @held_arrows { heading += arrow_direction(key) else Vector {} }
  from = hand.aim else Vector {}
  hand.aim_at((from + heading.with_length(aim_speed * seconds)).limited_to(pool_radius))
}
