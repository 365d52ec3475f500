// One ride, from the first child's jump to the last one's leaving. It knows nothing about the page.
import random { Rng }
import ../foam/film { Film }
import ../foam/foam { Foam, has_popped }
import ../foam/knots { End, Space }
import ../foam/motion { tick_seconds, ticks_a_second }
import ../foam/raft { new_raft }
import ../vector { Vector }
import ./blowing { Puff }
import ./child { Child, Stage, mood_of, new_queue, next_position }
import ./gate { landing_point, leap_ticks }
import ./plan { Plan }
import ./soap { Soap }
import ./turn { Mood, Turn }
import ./vents
import ./wear
import ./wish {
  Progress, gains_wish_time, has_earned_ribbon, has_ribbon, is_granted, is_missed, wish_at,
}

part ribbons, tick, tools

const first_cells = 24
const first_area = 8000.0

pub type Ride {
  pub readonly plan: Plan,

  // The raft's number decides the starting foam and the children.
  pub readonly raft: Int,
  pub readonly foam: Foam,
  pub readonly children: List<Child>,
  pub readonly ticks: Int = 0,
  pub readonly soap: Soap = Soap(),
  pub readonly puffs: List<Puff> = [],
  rng: Rng,
}
  // Each child belongs to exactly one cell, which is in the foam now, or else is outside.
  claim every child in @children { @foam.has(child.space) }
  // That's the space that they're standing in. A child who isn't riding is outside.
  claim every child in @children { child.space == space_of(@foam, child) }
  // Nobody is sent away while they have some of their turn and some comfort left.
  claim every child in @children { child.stage != :done or child.turn.is_over() }
  // Nor is anyone kept on once either has run out.
  claim every child in @children { child.stage == :done or not child.turn.is_over() }
  // Every turn is as long as the ticket says, and none of it is used up before they land.
  claim every child in @children { child.turn.length == @plan.turn * ticks_a_second }
  claim every child in @children { not child.is_waiting() or child.turn.enclosed == 0 }
  // Wishes go by place in the queue, which never ends between two friends.
  claim @children.size == @plan.children
  claim every place, child in @children { child.wish == wish_at(place) }
  // Two friends always have the same wish time.
  claim every place, child in @children {
    if place % 4 == 1 { child.wish_time == @children[place - 1].wish_time }
  }
  // Nobody has more wish time than they've spent cozy.
  claim every child in @children { child.wish_time <= child.turn.cozy }
  // No tool adds to a turn or to wish time, or takes from them. Only the passing of time does.
  claim every method except [tick] {
    @children.size == old @children.size and every index, child in old @children {
      @children[index].turn == child.turn and @children[index].wish_time == child.wish_time
    }
  }
  // A ribbon is never taken away, and a missed wish stays missed, so it never wins one.
  claim every method {
    every place, before in old @children {
      (not has_ribbon(old @children, before) or has_ribbon(@children, @children[place]))
        and (not is_missed(old @children, before) or is_missed(@children, @children[place]))
    }
  }
  // It can be replayed from these two, however it went.
  claim every method { @plan == old @plan and @raft == old @raft }
  // Spaces only merge by the pin or by the passing of time.
  claim every method except [tick, pop] {
    every space: Space {
      if (old @foam).has(space) { @foam.has(space) }
    }
  }

pub fn Ride.new(plan: Plan, raft: Int) -> Ride {
  claim result.plan == plan and result.raft == raft

  var rng = random.new(raft)
  var foam = new_raft(edit rng, first_cells, first_area)
  for wall in foam.shape.films.keys() { foam.set_wetness(wall, 0.45 + 0.55 * rng.float()) }
  children = new_queue(edit rng, plan)
  Ride { plan, raft, foam, children, rng }
}

pub fn Ride.is_over(self) -> Bool { @children.all(child => child.stage == :done) }
pub fn Ride.waiting(self) -> Int { @children.count(child => child.is_waiting()) }
pub fn Ride.stars(self) -> Int { @children.sum(child => child.turn.stars()) }

pub fn Ride.at_stage(self, stage: Stage) -> List<Child> {
  @children.filter(child => child.stage == stage)
}

pub fn Ride.mood_of(self, child: Child) -> Mood { mood_of(@foam, @children, child) }

pub fn Ride.least_comfortable(self) -> Child? {
  claim (result is none) == @children.all(child => child.stage != :riding)
  claim if result is some(found) {
    found.stage == :riding and every child in @children {
      child.stage != :riding or found.turn.comfort <= child.turn.comfort
    }
  }

  @at_stage(:riding).min_by(child => child.turn.comfort)
}

// How long it is since a child jumped, landed or left.
pub fn Ride.seconds_since(self, child: Child) -> F64 { F64(@ticks - child.since) * tick_seconds }

fn space_of(foam: Foam, child: Child) -> Space {
  if child.stage == :riding { foam.space_at(child.at) } else { :outside }
}

fn locate(edit children: List<Child>, foam: Foam) {
  claim keeps_turns(old children, children)
  claim every child in children {
    child.space == space_of(foam, child) and foam.has(child.space)
  }

  for edit child in children { child.space = space_of(foam, child) }
}
