// One ride, from the first child's jump to the last one's leaving. It knows nothing about the page.
import random { Rng }
import ../foam/foam { Foam }
import ../foam/knots { Space }
import ../foam/motion { ticks_a_second }
import ../foam/raft { new_raft }
import ./child { Child, mood_of, new_queue, next_position }
import ./gate { landing_place }
import ./plan { Plan }

const first_cells = 24
const first_area = 8000.0

pub type Ride {
  pub readonly plan: Plan,
  pub readonly foam: Foam,
  pub readonly children: List<Child>,
  pub readonly ticks: Int = 0,
  rng: Rng,
}
  // Each child belongs to exactly one cell, which is in the foam now, or else is outside.
  claim every child in @children { @foam.has(child.space) }
  // That's the space that they're standing in. A child who isn't riding is outside.
  claim every child in @children { child.space == space_of(@foam, child) }

pub fn Ride.new(plan: Plan, seed: Int) -> Ride {
  var rng = random.new(seed)
  foam = new_raft(edit rng, first_cells, first_area)
  children = new_queue(edit rng, plan)
  Ride { plan, foam, children, rng }
}

pub fn Ride.is_over(self) -> Bool { @children.all(child => child.stage == :done) }
pub fn Ride.stars(self) -> Int { @children.sum(child => child.turn.stars()) }

pub fn Ride.tick(edit self) {
  claim @children.size == old @children.size

  // Only time spent enclosed counts toward a turn, and all of that does until the turn is over.
  claim every index, before in old @children {
    counts = before.space != :outside and not before.turn.is_over()
    @children[index].turn.enclosed == before.turn.enclosed + if counts { 1 } else { 0 }
  }

  @ticks += 1
  pass_time(edit @children, @foam)
  let_out(edit @children, @ticks)
  let_in(edit @children, edit @rng, @foam, @plan, @ticks)
  move_children(edit @children, @foam)
  @foam.seep()
  @foam.move()
  locate(edit @children, @foam)
}

fn pass_time(edit children: List<Child>, foam: Foam) {
  for index in 0..children.size {
    if children[index].stage == :riding and not children[index].turn.is_over() {
      mood = mood_of(foam, children, children[index])
      children[index].turn.pass_tick(mood)
    }
  }
}

fn let_out(edit children: List<Child>, now: Int) {
  for edit child in children {
    if child.stage == :riding and child.turn.is_over() { (child.stage, child.since) = (:done, now) }
  }
}

// The next child jumps in when it's their time, or sooner if the pool is nearly empty.
fn let_in(edit children: List<Child>, edit rng: Rng, foam: Foam, plan: Plan, now: Int) {
  index = children.find_where(child => child.stage == :queuing) else return
  last_jump =
    children.filter(child => child.stage == :riding).map(child => child.since).max() else 0
  gap = if children.count(child => child.stage == :riding) < 2 { 1 } else { plan.gap }
  if now < last_jump + gap * ticks_a_second { return }
  at = landing_place(edit rng, foam, children, index)
  children[index] = Child {
    ..children[index],
    stage: :riding,
    since: now,
    at,
    space: foam.space_at(at),
  }
}

fn move_children(edit children: List<Child>, foam: Foam) {
  for index in 0..children.size {
    if children[index].stage == :riding {
      children[index].at = next_position(foam, children, children[index])
    }
  }
}

fn space_of(foam: Foam, child: Child) -> Space {
  if child.stage == :riding { foam.space_at(child.at) } else { :outside }
}

fn locate(edit children: List<Child>, foam: Foam) {
  for edit child in children { child.space = space_of(foam, child) }
}
