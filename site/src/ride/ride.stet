// One ride, from the first child's jump to the last one's leaving. It knows nothing about the page.
import random { Rng }
import ../foam/film { Film }
import ../foam/foam { Foam, has_popped }
import ../foam/knots { End, Space }
import ../foam/motion { pool_radius, tick_seconds, ticks_a_second }
import ../foam/raft { new_raft }
import ../vector { Vector }
import ./blowing { Puff }
import ./child { Child, Stage, mood_of, new_queue, next_position }
import ./gate { landing_place, leap_ticks }
import ./plan { Plan }
import ./soap { Soap }
import ./turn { Mood, Turn }
import ./vents
import ./wear
import ./wish {
  Progress, gains_wish_time, has_earned_ribbon, has_ribbon, is_granted, is_missed, wish_at,
}

const first_cells = 24
const first_area = 8000.0
const vent_gap = 80

// A pin reaches a wall that's this near.
const pin_reach = 26.0

// Why a tool did nothing.
pub table Refusal | advice: Str {
  beyond_pool     | "Bubbles only form in the pool."
  no_soap         | "Not enough soap. The bucket refills by itself."
  no_room         | "There's no room for a bubble there."
  pool_full       | "The pool is full. Pop an outer wall to make room."
  last_two        | "The last two bubbles hold each other up, and can't be popped."
  no_wall         | "Aim at a wall to pop it."
  no_aim          | "Aim with the arrow keys first."
}

pub type Event = jumped(Child) | left(Child) | burst(Film)

pub type Ride {
  pub readonly plan: Plan,

  // The raft's number decides the starting foam and the children.
  pub readonly raft: Int,
  pub readonly foam: Foam,
  pub readonly children: List<Child>,
  pub readonly ticks: Int = 0,
  pub readonly soap: Soap = Soap(),
  pub readonly puffs: List<Puff> = [],
  rng: Rng,
}
  // Each child belongs to exactly one cell, which is in the foam now, or else is outside.
  claim every child in @children { @foam.has(child.space) }
  // That's the space that they're standing in. A child who isn't riding is outside.
  claim every child in @children { child.space == space_of(@foam, child) }
  // Nobody is sent away while they have some of their turn and some comfort left.
  claim every child in @children { child.stage != :done or child.turn.is_over() }
  // Nor is anyone kept on once either has run out.
  claim every child in @children { child.stage == :done or not child.turn.is_over() }
  // Every turn is as long as the ticket says, and none of it is used up before they land.
  claim every child in @children { child.turn.length == @plan.turn * ticks_a_second }
  claim every child in @children { not child.is_waiting() or child.turn.enclosed == 0 }
  // Wishes go by place in the queue, which never ends between two friends.
  claim @children.size == @plan.children
  claim every place, child in @children { child.wish == wish_at(place) }
  // Two friends always have the same wish time.
  claim every place, child in @children {
    if place % 4 == 1 { child.wish_time == @children[place - 1].wish_time }
  }
  // Nobody has more wish time than they've spent cozy.
  claim every child in @children { child.wish_time <= child.turn.cozy }
  // No tool adds to a turn or to wish time, or takes from them. Only the passing of time does.
  claim every method except [tick] {
    @children.size == old @children.size and every index, child in old @children {
      @children[index].turn == child.turn and @children[index].wish_time == child.wish_time
    }
  }
  // A ribbon is never taken away, and a missed wish stays missed, so it never wins one.
  claim every method {
    every place, before in old @children {
      (not has_ribbon(old @children, before) or has_ribbon(@children, @children[place]))
        and (not is_missed(old @children, before) or is_missed(@children, @children[place]))
    }
  }
  // It can be replayed from these two, however it went.
  claim every method { @plan == old @plan and @raft == old @raft }
  // Spaces only merge by the pin or by the passing of time.
  claim every method except [tick, pop] {
    every space: Space {
      if (old @foam).has(space) { @foam.has(space) }
    }
  }

pub fn Ride.new(plan: Plan, raft: Int) -> Ride {
  claim result.plan == plan and result.raft == raft

  var rng = random.new(raft)
  var foam = new_raft(edit rng, first_cells, first_area)
  for wall in foam.shape.films.keys() { foam.set_wetness(wall, 0.45 + 0.55 * rng.float()) }
  children = new_queue(edit rng, plan)
  Ride { plan, raft, foam, children, rng }
}

pub fn Ride.is_over(self) -> Bool { @children.all(child => child.stage == :done) }
pub fn Ride.waiting(self) -> Int { @children.count(child => child.is_waiting()) }
pub fn Ride.stars(self) -> Int { @children.sum(child => child.turn.stars()) }

pub fn Ride.ribbons(self) -> Int {
  claim result == @children.count(child => has_earned_ribbon(@children, child))

  @children.count(child => @has_ribbon(child))
}

pub fn Ride.has_ribbon(self, child: Child) -> Bool {
  claim result == has_earned_ribbon(@children, child)

  // Nobody finishes a whole turn with 6 seconds and goes without.
  claim if child.turn.stars() > 0 and child.wish_seconds() >= 6 { result }

  // Two friends both win a ribbon or neither does.
  claim every place, other in @children {
    if identical(other, child) and place % 4 < 2 {
      result == has_ribbon(@children, @children[if place % 4 == 0 { place + 1 } else { place - 1 }])
    }
  }

  has_ribbon(@children, child)
}

pub fn Ride.at_stage(self, stage: Stage) -> List<Child> {
  @children.filter(child => child.stage == stage)
}

pub fn Ride.mood_of(self, child: Child) -> Mood { mood_of(@foam, @children, child) }

pub fn Ride.wish_in_words(self, child: Child) -> Text {
  match child.wish {
    :with_friend(place) => "With {@children[place].name}"
    :six_sides => "Six sides"
    :tucked_in => "Tucked in"
  }
}

pub fn Ride.progress_of(self, child: Child) -> Progress {
  claim (result == :won) == @has_ribbon(child)
  claim (result == :missed) == is_missed(@children, child)

  // A wish is shown as counting just when the next tick will add to it.
  claim every place, other in @children {
    if identical(other, child) {
      (result == :counting) == gains_wish_time(@foam, @children, place)
    }
  }

  // It's missed just when the child or their friend has left without the ribbon, unless they have
  // 6 seconds and one of the two may yet finish.
  spec has_friend_left = child.wish is :with_friend(place) and @children[place].stage == :done
  spec has_friend_stayed = child.wish is :with_friend(place) and @children[place].stage != :done
  spec may_yet_win =
    child.wish_time >= 6 * ticks_a_second and (child.stage != :done or has_friend_stayed)
  claim (result == :missed)
    == (not @has_ribbon(child) and (child.stage == :done or has_friend_left) and not may_yet_win)

  if @has_ribbon(child) { return :won }
  if is_missed(@children, child) { return :missed }
  if is_granted(@foam, @children, child) { :counting } else { :idle }
}

// For each place in the queue, whether the next tick adds to that child's wish time.
fn Ride.counting_wishes(self) -> List<Bool> {
  claim result.size == @children.size
  claim every place, counts in result { counts == gains_wish_time(@foam, @children, place) }
  claim every place, counts in result {
    if place % 4 == 1 { counts == result[place - 1] }
  }

  @children.map(child => @progress_of(child) == :counting)
}

pub fn Ride.least_comfortable(self) -> Child? {
  claim (result is none) == @children.all(child => child.stage != :riding)
  claim if result is some(found) {
    found.stage == :riding and every child in @children {
      child.stage != :riding or found.turn.comfort <= child.turn.comfort
    }
  }

  @at_stage(:riding).min_by(child => child.turn.comfort)
}

// How long it is since a child jumped, landed or left.
pub fn Ride.seconds_since(self, child: Child) -> F64 { F64(@ticks - child.since) * tick_seconds }

// `sponge` is where the player is rewetting, if they are. Returns what happened.
pub fn Ride.tick(edit self, sponge: Vector? = none) -> ignorable List<Event> {
  claim @children.size == old @children.size

  // Only time spent enclosed counts toward a turn, and all of that does until the turn is over.
  claim every index, before in old @children {
    counts = before.space != :outside and not before.turn.is_over()
    @children[index].turn.enclosed == before.turn.enclosed + if counts { 1 } else { 0 }
  }

  // The rest of a turn goes by the child's own mood, and nobody changes places with anyone else.
  claim every index, before in old @children {
    has_spent_tick(before, @children[index].turn, (old self).mood_of(before))
      and @children[index].name == before.name
  }

  // Wish time grows just while a child is cozy with their wish true, and is never lost.
  claim every place, before in old @children {
    gain = if gains_wish_time(old @foam, old @children, place) { 1 } else { 0 }
    @children[place].wish_time == before.wish_time + gain
  }

  // At most one wall bursts in a tick. The only other pops are of cells that have all but vanished.
  claim burst_a_wall.calls.size == 1
  claim never uses Foam.pop except [burst_a_wall, Foam.move]

  // The air seeps once in every tick, and the walls then move once.
  claim Foam.seep.calls.size == 1 and Foam.move.calls.size == 1

  // The films dry once in every tick, at this ride's own rate.
  claim wear.dry_films.calls.size == 1
  claim before wear.dry_films(_, _, dryness) { dryness == old @plan.dryness }

  var events = List<Event>()
  counting = @counting_wishes()
  @ticks += 1
  pass_time(edit @children, @foam)
  prove every index, before in old @children {
    counts = before.space != :outside and not before.turn.is_over()
    @children[index].turn.enclosed == before.turn.enclosed + if counts { 1 } else { 0 }
  }

  prove every index, before in old @children {
    has_spent_tick(before, @children[index].turn, (old self).mood_of(before))
  }

  add_wish_time(edit @children, counting)
  let_out(edit @children, @ticks, edit events)
  prove every child in @children { child.stage != :done or child.turn.is_over() }
  prove every child in @children { child.stage == :done or not child.turn.is_over() }
  prove every child in @children { child.turn.length == @plan.turn * ticks_a_second }
  prove every child in @children { not child.is_waiting() or child.turn.enclosed == 0 }
  prove every place, child in @children { child.wish == wish_at(place) }

  land(edit @children, @foam, @ticks)
  let_in(edit @children, edit @rng, @foam, @plan, @ticks, edit events)
  move_children(edit @children, @foam)

  @soap.refill()
  if @ticks % vent_gap == 0
      and vents.blow_from_vent(edit @rng, edit @foam, @children) is some(puff) {
    @puffs.push(puff)
  }

  blowing.blow_puffs(edit @puffs, edit @foam, edit @soap)
  wear.dry_films(edit @foam, @children, @plan.dryness)
  if sponge is some(at) { wear.rewet_films(edit @foam, edit @soap, at) }
  burst_a_wall(edit @foam, @children, @puffs, edit events)
  @foam.seep()
  @foam.move()
  locate(edit @children, @foam)
  prove every place, before in old @children {
    @children[place].wish_time == before.wish_time + (if counting[place] { 1 } else { 0 })
  }

  events
}

// Starts a bubble, which goes on growing until `stop_blowing`.
pub fn Ride.start_blowing(edit self, aim: Vector) {
  claim if fails { identical(self, old self) }

  // A press makes just one cell, for the price of a tap, and a full pool takes none.
  claim if succeeds {
    @foam.air.held.size == old @foam.air.held.size + 1
      and @soap.drops == old @soap.drops - blowing.tap_price
      and not blowing.is_pool_full(old @foam)
  }

  // A press on a child only takes soap if it leaves them inside the new cell.
  claim if succeeds and blowing.child_near(old @children, aim) is some(child) {
    not (old @foam).has(@foam.space_at(child.at))
  }

  // A press on a child is never refused for being beyond the pool.
  claim if blowing.child_near(old @children, aim) is not none { never fails Refusal.beyond_pool }

  child_at = blowing.child_near(@children, aim)?.at
  center = child_at else aim
  if center.length() > pool_radius + 10.0 { fail Refusal.beyond_pool }
  if blowing.is_pool_full(@foam) { fail Refusal.pool_full }
  if @soap.drops < blowing.tap_price { fail Refusal.no_soap }
  bubble = blowing.room_for_bubble(@foam, center) else fail Refusal.no_room

  // Near a wall, the only room may be beside the child, and a bubble there is no use to them.
  var blown = copy @foam
  cell = blown.blow(bubble) else fail Refusal.no_room
  if child_at is some(at) and blown.space_at(at) != :cell(cell) { fail Refusal.no_room }
  @foam = blown
  _ = @soap.spend(blowing.tap_price)
  for edit puff in @puffs { puff.is_held = false }
  @puffs.push(Puff { cell, owed: blowing.tap_area - @foam.cells[cell].area, is_held: true })
  locate(edit @children, @foam)
}

pub fn Ride.stop_blowing(edit self) {
  for edit puff in @puffs { puff.is_held = false }
}

// The wall that a pin would pop.
pub fn Ride.wall_near(self, aim: Vector) -> End? {
  claim if result is some(wall) {
    @foam.can_pop(wall) and @foam.shape.films[wall].distance_to(aim) <= pin_reach
  }

  wall = @foam.shape.nearest_wall(aim)
  if @foam.shape.films[wall].distance_to(aim) <= pin_reach and @foam.can_pop(wall) {
    wall
  } else {
    none
  }
}

// Returns the film as it was just before it popped.
pub fn Ride.pop(edit self, aim: Vector) -> Film {
  claim if fails { identical(self, old self) }
  claim succeeds == (old @foam.cells.size > 2 and (old self).wall_near(aim) is not none)

  // A press pops the one wall that's aimed at, which merges exactly two spaces. It takes no soap.
  claim if succeeds {
    (old self).wall_near(aim) is some(wall)
      and has_popped(old @foam, @foam, wall)
      and identical(result, (old @foam).shape.film(wall))
  }

  claim @soap == old @soap

  if @foam.cells.size <= 2 { fail Refusal.last_two }
  wall = @wall_near(aim) else fail Refusal.no_wall
  film = @foam.shape.film(wall)
  _ = @foam.pop(wall)
  locate(edit @children, @foam)
  film
}

spec fn has_spent_tick(before: Child, turn: Turn, mood: Mood) -> Bool {
  if before.stage == :riding {
    turn.cozy == before.turn.cozy + (if mood == :cozy { 1 } else { 0 })
      and turn.outside == before.turn.outside + (if before.space == :outside { 1 } else { 0 })
      and turn.squeezed == before.turn.squeezed + (if mood == :squeezed { 1 } else { 0 })
      and turn.lost == before.turn.lost + (if mood == :lost { 1 } else { 0 })
      and (turn.comfort < before.turn.comfort) == (mood != :cozy)
  } else {
    turn == before.turn
  }
}

fn pass_time(edit children: List<Child>, foam: Foam) {
  claim children.size == old children.size
  claim every index, before in old children {
    children[index].name == before.name
      and children[index].stage == before.stage
      and keeps_wish(before, children[index])
      and children[index].turn.length == before.turn.length
  }

  claim every index, before in old children {
    counts = before.stage == :riding and before.space != :outside and not before.turn.is_over()
    children[index].turn.enclosed == before.turn.enclosed + if counts { 1 } else { 0 }
  }

  claim every index, before in old children {
    (before.stage == :riding and before.turn.is_over())
      or has_spent_tick(before, children[index].turn, mood_of(foam, old children, before))
  }

  for index in 0..children.size {
    if children[index].stage == :riding and not children[index].turn.is_over() {
      mood = mood_of(foam, children, children[index])
      children[index].turn.pass_tick(mood)
    }
  }
}

fn add_wish_time(edit children: List<Child>, counting: [Bool]) {
  claim children.size == old children.size
  claim every index, before in old children {
    children[index].wish_time == before.wish_time + (if counting[index] { 1 } else { 0 })
      and children[index].wish == before.wish
      and children[index].turn == before.turn
      and children[index].name == before.name
      and children[index].stage == before.stage
  }

  for index, edit child in children {
    if counting[index] { child.wish_time += 1 }
  }
}

fn let_out(edit children: List<Child>, now: Int, edit events: List<Event>) {
  claim children.size == old children.size
  claim every index, before in old children {
    children[index].turn == before.turn
      and children[index].name == before.name
      and keeps_wish(before, children[index])
      and children[index].stage
        == if before.stage == :riding and before.turn.is_over() { :done } else { before.stage }
  }

  for edit child in children {
    if child.stage == :riding and child.turn.is_over() {
      child = Child { ..child, stage: :done, since: now, space: :outside }
      events.push(:left(child))
    }
  }
}

spec fn keeps_wish(before: Child, after: Child) -> Bool {
  after.wish == before.wish and after.wish_time == before.wish_time
}

// Everyone has the turn and the wish that they had, and nobody has left or gone back to waiting.
spec fn keeps_turns(before: [Child], after: [Child]) -> Bool {
  after.size == before.size and every index, child in before {
    after[index].turn == child.turn
      and after[index].name == child.name
      and keeps_wish(child, after[index])
      and (after[index].stage == :done) == (child.stage == :done)
      and (child.is_waiting() or not after[index].is_waiting())
  }
}

fn land(edit children: List<Child>, foam: Foam, now: Int) {
  claim keeps_turns(old children, children)

  for edit child in children {
    if child.stage == :leaping and now >= child.since + leap_ticks {
      child = Child { ..child, stage: :riding, since: now, space: foam.space_at(child.at) }
    }
  }
}

// The next child jumps so as to land when it's their time, or sooner if the pool is nearly empty.
fn let_in(
  edit children: List<Child>,
  edit rng: Rng,
  foam: Foam,
  plan: Plan,
  now: Int,
  edit events: List<Event>,
) {
  claim keeps_turns(old children, children)

  index = children.find_where(child => child.stage == :queuing) else return
  if children.any(child => child.stage == :leaping) { return }
  last_landing =
    children.filter(child => child.stage == :riding).map(child => child.since).max() else 0
  gap = if children.count(child => child.stage == :riding) < 2 { 1 } else { plan.gap }
  if now + leap_ticks < last_landing + gap * ticks_a_second { return }
  at = landing_place(edit rng, foam, children, index)
  children[index] = Child { ..children[index], stage: :leaping, since: now, at }
  events.push(:jumped(children[index]))
}

fn move_children(edit children: List<Child>, foam: Foam) {
  claim keeps_turns(old children, children)

  for index in 0..children.size {
    if children[index].stage == :riding {
      children[index].at = next_position(foam, children, children[index])
    }
  }
}

fn burst_a_wall(edit foam: Foam, children: [Child], puffs: [Puff], edit events: List<Event>) {
  // A burst merges exactly two spaces and is reported once. Otherwise nothing changes.
  claim if wear.find_bursting_wall(old foam, children, puffs.map(puff => puff.cell)) is some(wall)
      and (old foam).can_pop(wall) {
    has_popped(old foam, foam, wall)
      and identical(events, old events + [Event.burst((old foam).shape.film(wall))])
  } else {
    identical(foam, old foam) and identical(events, old events)
  }

  wall = wear.find_bursting_wall(foam, children, puffs.map(puff => puff.cell)) else return
  film = foam.shape.film(wall)
  if foam.pop(wall) is not none { events.push(:burst(film)) }
}

fn space_of(foam: Foam, child: Child) -> Space {
  if child.stage == :riding { foam.space_at(child.at) } else { :outside }
}

fn locate(edit children: List<Child>, foam: Foam) {
  claim keeps_turns(old children, children)
  claim every child in children {
    child.space == space_of(foam, child) and foam.has(child.space)
  }

  for edit child in children { child.space = space_of(foam, child) }
}
