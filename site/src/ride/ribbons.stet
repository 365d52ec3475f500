// How each wish in a ride is going, and who has won a ribbon. The rules for those are in wish.stet.
part of ride

pub fn Ride.ribbons(self) -> Int {
  claim result == @children.count(child => has_earned_ribbon(@children, child))

  @children.count(child => @has_ribbon(child))
}

pub fn Ride.has_ribbon(self, child: Child) -> Bool {
  claim result == has_earned_ribbon(@children, child)

  // Nobody finishes a whole turn with 6 seconds and goes without.
  claim if child.turn.stars() > 0 and child.wish_seconds() >= 6 { result }

  // Two friends both win a ribbon or neither does.
  claim every place, other in @children {
    if identical(other, child) and place % 4 < 2 {
      result == has_ribbon(@children, @children[if place % 4 == 0 { place + 1 } else { place - 1 }])
    }
  }

  has_ribbon(@children, child)
}

pub fn Ride.progress_of(self, child: Child) -> Progress {
  claim (result == :won) == @has_ribbon(child)
  claim (result == :missed) == is_missed(@children, child)

  // A wish is shown as counting just when the next tick will add to it.
  claim every place, other in @children {
    if identical(other, child) {
      (result == :counting) == gains_wish_time(@foam, @children, place)
    }
  }

  // It's missed just when the child or their friend has left without the ribbon, unless they have
  // 6 seconds and one of the two may yet finish.
  spec has_friend_left = child.wish is :with_friend(place) and @children[place].stage == :done
  spec has_friend_stayed = child.wish is :with_friend(place) and @children[place].stage != :done
  spec may_yet_win =
    child.wish_time >= 6 * ticks_a_second and (child.stage != :done or has_friend_stayed)
  claim (result == :missed)
    == (not @has_ribbon(child) and (child.stage == :done or has_friend_left) and not may_yet_win)

  if @has_ribbon(child) { return :won }
  if is_missed(@children, child) { return :missed }
  if is_granted(@foam, @children, child) { :counting } else { :idle }
}

// For each place in the queue, whether the next tick adds to that child's wish time.
fn Ride.counting_wishes(self) -> List<Bool> {
  claim result.size == @children.size
  claim every place, counts in result { counts == gains_wish_time(@foam, @children, place) }
  claim every place, counts in result {
    if place % 4 == 1 { counts == result[place - 1] }
  }

  @children.map(child => @progress_of(child) == :counting)
}
