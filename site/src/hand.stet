// The player's hand: which tool it holds, where it's aimed, and whether it's pressing.
import ./game
import ./ride/ride { Refusal }
import ./vector { Vector }

pub table Tool | label: Str | hint: Str {
  blow         | "Blow"     | "Press on a child or anywhere in the pool. Hold for a bigger bubble."
  pop          | "Pop"      | "Press on a wall to merge the two spaces beside it. It takes no soap."
  rewet        | "Rewet"    | "Rub gold and red walls before they burst. Wet walls leak less too."
}

table advice_on(refusal: Refusal) -> Str {
  :beyond_pool => "Bubbles only form in the pool."
  :no_soap     => "Not enough soap. The bucket refills by itself."
  :no_room     => "There's no room for a bubble there."
  :pool_full   => "The pool is full. Pop an outer wall to make room."
  :last_two    => "The last two bubbles hold each other up, and can't be popped."
  :no_wall     => "Aim at a wall to pop it."
}

var chosen = Tool.blow

// The bubbles behind the welcome can be popped for fun.
pub live tool = if game.phase == :welcome { Tool.pop } else { @chosen }

pub var aim: Vector? = none
pub var is_pressing = false

// Why the last press did nothing.
pub var advice: Text? = none

pub fn choose(tool: Tool) {
  release()
  @chosen = tool
}

pub fn aim_at(point: Vector?) { @aim = point }

pub fn press() {
  claim game.pop.calls.size <= 1

  if @is_pressing or not game.is_running { return }
  at = @aim else {
    advise("Aim with the arrow keys first.")
    return
  }

  @is_pressing = true
  @advice = none
  use_tool(at) catch refusal { advise(advice_on(refusal)) }
}

fn use_tool(at: Vector) {
  match @tool {
    :blow => game.start_blowing(at)
    :pop => game.pop(at)
    :rewet => game.rewet(at)
  }
}

// This is called on every frame, so that a sponge that's held down goes on working.
pub fn keep_pressing() {
  claim never uses game.pop

  if not game.is_running { release() }
  if @is_pressing and @tool == :rewet and @aim is some(at) {
    game.rewet(at) catch refusal { advise(advice_on(refusal)) }
  }
}

pub fn release() {
  if not @is_pressing { return }
  @is_pressing = false
  game.stop_blowing()
}

action advise(words: Text) {
  restart if running

  @advice = words
  await sleep(2.5s)
  @advice = none
}
