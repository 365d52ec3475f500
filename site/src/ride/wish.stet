// What each child wishes for, and when that counts toward a ribbon.
import ../foam/foam { Foam }
import ../foam/motion { ticks_a_second }
import ./child { Child, mood_of }

pub const ribbon_seconds = 8
pub const ribbon_ticks = ribbon_seconds * ticks_a_second

// A friend is known by their place in the queue, which is counted from zero.
pub type Wish = with_friend(Int) | six_sides | tucked_in

// This is counted in ticks, and stops at the ribbon.
pub type WishTime = Int where 0 <= it <= ribbon_ticks

// An idle wish isn't counting now, but may yet win a ribbon. A missed one no longer can.
pub type Progress = idle | counting | won | missed

pub fn wish_at(place: Size) -> Wish {
  match place % 4 {
    0 => :with_friend(place + 1)
    1 => :with_friend(place - 1)
    2 => :six_sides
    else => :tucked_in
  }
}

// The rule for when wish time grows, which goes by a child's place in the queue and not by the wish
// that they carry.
pub spec fn gains_wish_time(foam: Foam, children: [Child], place: Int) -> Bool {
  child = children[place]
  child.stage == :riding
    and child.wish_time < 8 * ticks_a_second
    and mood_of(foam, children, child) == :cozy
    and child.space is :cell(cell)
    and match place % 4 {
      0 => children[place + 1].space == :cell(cell)
      1 => children[place - 1].space == :cell(cell)
      2 => foam.cells[cell].sides == 6
      else => every end, space in foam.net.knots.spaces {
        space != :cell(cell) or foam.net.knots.spaces.get(-end) != :outside
      }
    }
}

// Whether a child is cozy with their wish true.
pub fn is_granted(foam: Foam, children: [Child], child: Child) -> Bool {
  :cell(cell) = child.space else return false
  mood_of(foam, children, child) == :cozy and match child.wish {
    :with_friend(place) => children[place].space == child.space
    :six_sides => foam.cells[cell].sides == 6
    :tucked_in => not foam.net.share_a_wall(child.space, :outside)
  }
}
