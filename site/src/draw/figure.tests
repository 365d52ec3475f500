// Reads a figure back from the pool's canvas. `head` is the middle of its face.
import test_tabs { BrowserTab }
import ../page_helpers { color_of, is_painted }
import ./shapes { ribbon_blue }

// A smile is lower in the middle than a frown is, and an open mouth covers both points.
pub fn mouth_at(tab: BrowserTab, head: Vector, size: F64) -> Text {
  [nose, upper, lower] = [2.0, 5.2, 6.3].map(y => color_of(tab, head + Vector { y } * size).g)
    else panic("there are three")
  match (upper < nose - 25, lower < nose - 25) {
    (true, true) => "open"
    (true, false) => "frown"
    (false, true) => "smile"
    (false, false) => "none"
  }
}

pub fn has_shirt_of(tab: BrowserTab, head: Vector, size: F64, look: Int) -> Bool {
  color = color_of(tab, head + Vector { y: 13.5 } * size)
  is_painted(color, shirts[look % shirts.size])
}

// This looks at the nose, which no hair or blush covers.
pub fn has_skin_of(tab: BrowserTab, head: Vector, size: F64, look: Int) -> Bool {
  is_painted(color_of(tab, head + Vector { y: 2.0 } * size), skins[look % skins.size])
}

pub fn wears_ribbon(tab: BrowserTab, head: Vector, size: F64) -> Bool {
  is_painted(color_of(tab, head + Vector { x: 8.0, y: 9.5 } * size), ribbon_blue)
}
