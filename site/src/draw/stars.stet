// What a child has to show for their turn, on the boardwalk and in the portrait.
import browser
import ../ride/turn { Stars }
import ../vector { Vector }
import ./figure { Expression }
import ./shapes { Pen, gold, night, star }

pub table expression_after(stars: Stars) -> Expression {
  0    => :glum
  1    => :content
  else => :delighted
}

pub fn draw_stars(pen: Pen, stars: Stars, center: Vector, radius: F64) {
  for index in 0..stars {
    at = center + Vector { x: (F64(index) - F64(stars - 1) / 2.0) * radius * 1.9 }
    star(pen, at, radius * 1.3, night)
    star(pen, at, radius, gold)
  }
}
