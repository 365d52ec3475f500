// One tick of a ride, and each of its steps.
part of ride

const vent_gap = 80

pub type Event = jumped(Child) | left(Child) | burst(Film)

// `sponge` is where the player is rewetting, if they are. Returns what happened.
pub fn Ride.tick(edit self, sponge: Vector? = none) -> ignorable List<Event> {
  claim @children.size == old @children.size

  // Only time spent enclosed counts toward a turn, and all of that does until the turn is over.
  claim every index, before in old @children {
    counts = before.space != :outside and not before.turn.is_over()
    @children[index].turn.enclosed == before.turn.enclosed + if counts { 1 } else { 0 }
  }

  // The rest of a turn goes by the child's own mood, and nobody changes places with anyone else.
  claim every index, before in old @children {
    has_spent_tick(before, @children[index].turn, (old self).mood_of(before))
      and @children[index].name == before.name
  }

  // Wish time grows just while a child is cozy with their wish true, and is never lost.
  claim every place, before in old @children {
    gain = if gains_wish_time(old @foam, old @children, place) { 1 } else { 0 }
    @children[place].wish_time == before.wish_time + gain
  }

  // At most one wall bursts in a tick. The only other pops are of cells that have all but vanished.
  claim burst_a_wall.calls.size == 1
  claim never uses Foam.pop except [burst_a_wall, Foam.move]

  // The air seeps once in every tick, and the walls then move once.
  claim Foam.seep.calls.size == 1 and Foam.move.calls.size == 1

  // The films dry once in every tick, at this ride's own rate.
  claim wear.dry_films.calls.size == 1
  claim before wear.dry_films(_, _, dryness) { dryness == old @plan.dryness }

  var events = List<Event>()
  counting = @counting_wishes()
  @ticks += 1

  // The tick counts for each child as things stood when it began, even if it's their last.
  pass_time(edit @children, @foam)
  add_wish_time(edit @children, counting)

  // Children leave, land, jump and walk.
  let_out(edit @children, @ticks, edit events)
  land(edit @children, @foam, @ticks)
  let_in(edit @children, edit @rng, @foam, @plan, @ticks, edit events)
  move_children(edit @children, @foam)

  // The vents and the wand blow air in.
  @soap.refill()
  if @ticks % vent_gap == 0
      and vents.blow_from_vent(edit @rng, edit @foam, @children) is some(puff) {
    @puffs.push(puff)
  }

  blowing.blow_puffs(edit @puffs, edit @foam, edit @soap)

  // The walls dry, and the sponge has its chance to save one before it bursts.
  wear.dry_films(edit @foam, @children, @plan.dryness)
  if sponge is some(at) { wear.rewet_films(edit @foam, edit @soap, at) }
  burst_a_wall(edit @foam, @children, @puffs, edit events)

  // The foam moves last, so each child's space has to be found again.
  @foam.seep()
  @foam.move()
  locate(edit @children, @foam)
  events
}

spec fn has_spent_tick(before: Child, turn: Turn, mood: Mood) -> Bool {
  if before.stage == :riding {
    turn.cozy == before.turn.cozy + (if mood == :cozy { 1 } else { 0 })
      and turn.outside == before.turn.outside + (if before.space == :outside { 1 } else { 0 })
      and turn.too_tight == before.turn.too_tight + (if mood == :too_tight { 1 } else { 0 })
      and turn.too_big == before.turn.too_big + (if mood == :too_big { 1 } else { 0 })
      and (turn.comfort < before.turn.comfort) == (mood != :cozy)
  } else {
    turn == before.turn
  }
}

fn pass_time(edit children: List<Child>, foam: Foam) {
  claim children.size == old children.size
  claim every index, before in old children {
    identical(children[index], Child { ..before, turn: children[index].turn })
      and children[index].turn.length == before.turn.length
  }

  claim every index, before in old children {
    counts = before.stage == :riding and before.space != :outside and not before.turn.is_over()
    children[index].turn.enclosed == before.turn.enclosed + if counts { 1 } else { 0 }
  }

  claim every index, before in old children {
    (before.stage == :riding and before.turn.is_over())
      or has_spent_tick(before, children[index].turn, mood_of(foam, old children, before))
  }

  for index in 0..children.size {
    if children[index].stage == :riding and not children[index].turn.is_over() {
      mood = mood_of(foam, children, children[index])
      children[index].turn.pass_tick(mood)
    }
  }
}

fn add_wish_time(edit children: List<Child>, counting: [Bool]) {
  claim children.size == old children.size
  claim every index, before in old children {
    identical(children[index], Child { ..before, wish_time: children[index].wish_time })
      and children[index].wish_time == before.wish_time + (if counting[index] { 1 } else { 0 })
  }

  for index, edit child in children {
    if counting[index] { child.wish_time += 1 }
  }
}

fn let_out(edit children: List<Child>, now: Int, edit events: List<Event>) {
  claim children.size == old children.size
  claim every index, before in old children {
    has_only_moved(before, children[index])
      and children[index].stage
        == if before.stage == :riding and before.turn.is_over() { :done } else { before.stage }
  }

  for edit child in children {
    if child.stage == :riding and child.turn.is_over() {
      child = Child { ..child, stage: :done, since: now, space: :outside }
      events.push(:left(child))
    }
  }
}

// Nothing about a child has changed but their stage, when that began, and where they are.
spec fn has_only_moved(before: Child, after: Child) -> Bool {
  identical(after, Child {
    ..before,
    stage: after.stage,
    since: after.since,
    at: after.at,
    space: after.space,
  })
}

// Children have only moved, and nobody has left or gone back to waiting.
spec fn keeps_turns(before: [Child], after: [Child]) -> Bool {
  after.size == before.size and every index, child in before {
    has_only_moved(child, after[index])
      and (after[index].stage == :done) == (child.stage == :done)
      and (child.is_waiting() or not after[index].is_waiting())
  }
}

fn land(edit children: List<Child>, foam: Foam, now: Int) {
  claim keeps_turns(old children, children)

  for edit child in children {
    if child.stage == :leaping and now >= child.since + leap_ticks {
      child = Child { ..child, stage: :riding, since: now, space: foam.space_at(child.at) }
    }
  }
}

// The next child jumps so as to land when it's their time, or sooner if the pool is nearly empty.
fn let_in(
  edit children: List<Child>,
  edit rng: Rng,
  foam: Foam,
  plan: Plan,
  now: Int,
  edit events: List<Event>,
) {
  claim keeps_turns(old children, children)

  place = children.find_where(child => child.stage == :queuing) else return
  if children.any(child => child.stage == :leaping) { return }
  last_landing =
    children.filter(child => child.stage == :riding).map(child => child.since).max() else 0
  gap = if children.count(child => child.stage == :riding) < 2 { 1 } else { plan.gap }
  if now + leap_ticks < last_landing + gap * ticks_a_second { return }
  at = landing_point(edit rng, foam, children, place)
  children[place] = Child { ..children[place], stage: :leaping, since: now, at }
  events.push(:jumped(children[place]))
}

fn move_children(edit children: List<Child>, foam: Foam) {
  claim keeps_turns(old children, children)

  for index in 0..children.size {
    if children[index].stage == :riding {
      children[index].at = next_position(foam, children, children[index])
    }
  }
}

fn burst_a_wall(edit foam: Foam, children: [Child], puffs: [Puff], edit events: List<Event>) {
  // A burst merges exactly two spaces and is reported once. Otherwise nothing changes.
  claim if wear.find_bursting_wall(old foam, children, puffs.map(puff => puff.cell)) is some(wall)
      and (old foam).can_pop(wall) {
    has_popped(old foam, foam, wall)
      and identical(events, old events + [Event.burst((old foam).shape.film(wall))])
  } else {
    identical(foam, old foam) and identical(events, old events)
  }

  wall = wear.find_bursting_wall(foam, children, puffs.map(puff => puff.cell)) else return
  film = foam.shape.film(wall)
  if foam.pop(wall) is not none { events.push(:burst(film)) }
}
