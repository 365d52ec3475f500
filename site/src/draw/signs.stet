// The signs that show each child's wish.
import ../ride/wish { Wish }

// Each pair of friends has a color of its own, in the pool and in the booth.
pub fn wish_color(wish: Wish) -> Literal {
  :with_friend(place) = wish else return "#e4ecff"
  match place / 4 % 5 {
    0 => "#ff8fc7"
    1 => "#c9e84d"
    2 => "#5cd6ff"
    3 => "#ffab5e"
    else => "#c9a2ff"
  }
}
