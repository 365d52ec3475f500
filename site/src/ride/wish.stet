// What each child wishes for, and when that counts toward a ribbon.
import ../foam/foam { Foam }
import ../foam/motion { ticks_a_second }
import ./child { Child, mood_of }

pub const ribbon_seconds = 8
pub const ribbon_ticks = ribbon_seconds * ticks_a_second

// This much wins the ribbon too, at the end of a whole turn.
pub const close_enough_seconds = 6
const close_enough_ticks = close_enough_seconds * ticks_a_second

// Wishes repeat along the queue in rounds of this many, and each round has one pair of friends.
const wishes_a_round = 4

// A friend is known by their place in the queue, which is counted from zero.
pub type Wish = with_friend(Int) | six_sides | tucked_in

// This is counted in ticks, and stops at the ribbon.
pub type WishTime = Int where 0 <= it <= ribbon_ticks

// An idle wish isn't counting now, but may yet win a ribbon. A missed one no longer can.
pub type Progress = idle | counting | won | missed

pub fn wish_at(place: Size) -> Wish {
  match place % wishes_a_round {
    0 => :with_friend(place + 1)
    1 => :with_friend(place - 1)
    2 => :six_sides
    else => :tucked_in
  }
}

// Which pair of friends has this wish, counted from zero at the front of the queue.
pub fn Wish.pair(self) -> Int? {
  if self is :with_friend(place) { place / wishes_a_round } else { none }
}

// The first of two friends, if the child at this place is the second.
pub fn friend_ahead_of(children: [Child], place: Int) -> read Child? {
  :with_friend(friend) = children[place].wish else return none
  if friend < place { children[friend] } else { none }
}

// The rule for when wish time grows, which goes by a child's place in the queue and not by the wish
// that they carry.
pub spec fn gains_wish_time(foam: Foam, children: [Child], place: Int) -> Bool {
  child = children[place]
  child.stage == :riding
    and child.wish_time < 8 * ticks_a_second
    and mood_of(foam, children, child) == :cozy
    and child.space is :cell(cell)
    and match place % 4 {
      0 => children[place + 1].space == :cell(cell)
      1 => children[place - 1].space == :cell(cell)
      2 => foam.cells[cell].sides == 6
      else => every end, space in foam.net.knots.spaces {
        space != :cell(cell) or foam.net.knots.spaces.get(-end) != :outside
      }
    }
}

// The rule for a ribbon, which takes 8 seconds, or 6 and a whole turn by the child or their friend.
pub spec fn has_earned_ribbon(children: [Child], child: Child) -> Bool {
  has_finished = child.turn.enclosed == child.turn.length
  has_friend_finished = child.wish is :with_friend(place)
    and children.get(place) is some(friend)
    and friend.turn.enclosed == friend.turn.length
  child.wish_time >= 8 * ticks_a_second
    or (child.wish_time >= 6 * ticks_a_second and (has_finished or has_friend_finished))
}

// The friend who shares a child's wish. For a wish that isn't shared, it's the child themselves.
fn partner_of(children: [Child], child: Child) -> read Child {
  if child.wish is :with_friend(place) { children[place] } else { child }
}

// Two friends both win or neither does, so a whole turn by either one will do for both.
pub fn has_ribbon(children: [Child], child: Child) -> Bool {
  has_finished = child.turn.is_complete() or partner_of(children, child).turn.is_complete()
  child.wish_time >= if has_finished { close_enough_ticks } else { ribbon_ticks }
}

// Wish time stops when either friend leaves. If it's close enough by then, the other may yet
// finish.
pub fn is_missed(children: [Child], child: Child) -> Bool {
  if has_ribbon(children, child) { return false }
  (has_left, has_partner_left) = (child.stage == :done, partner_of(children, child).stage == :done)
  if child.wish_time >= close_enough_ticks {
    has_left and has_partner_left
  } else {
    has_left or has_partner_left
  }
}

// Whether a child is cozy with their wish true.
pub fn is_granted(foam: Foam, children: [Child], child: Child) -> Bool {
  :cell(cell) = child.space else return false
  mood_of(foam, children, child) == :cozy and match child.wish {
    :with_friend(place) => children[place].space == child.space
    :six_sides => foam.cells[cell].sides == 6
    :tucked_in => not foam.net.share_a_wall(child.space, :outside)
  }
}
