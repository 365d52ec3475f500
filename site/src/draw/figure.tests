// Reads a figure back from the pool's canvas. `head` is the middle of its face.
import test_tabs { BrowserTab }
import ../playing { color_of }

// A smile is lower in the middle than a frown is, and an open mouth covers both places.
pub fn mouth_at(tab: BrowserTab, head: Vector, size: F64) -> Text {
  [nose, upper, lower] = [2.0, 5.2, 6.3].map(y => color_of(tab, head + Vector { y } * size).g)
    else panic("there are three")
  match (upper < nose - 25, lower < nose - 25) {
    (true, true) => "open"
    (true, false) => "frown"
    (false, true) => "smile"
    (false, false) => "none"
  }
}

// The portrait's shimmer adds up to 62 to each of red, green and blue.
pub fn has_shirt_of(tab: BrowserTab, head: Vector, size: F64, look: Int) -> Bool {
  color = color_of(tab, head + Vector { y: 13.5 } * size)
  shirt = shirts[look % shirts.size]
  [(color.r, 1), (color.g, 3), (color.b, 5)].all(((seen, at)) => {
    plain = shirt[at..at + 2].parse_digits(16) else panic("a shirt's color is in hex")
    plain - 2 <= seen <= plain + 62
  })
}
