// The labels round each child in the pool: how large they are, where they go and how they're drawn.
// `lettering` enlarges them all on a small screen.
import browser
import math { pi }
import ../foam/foam { Foam }
import ../ride/child { Child }
import ../ride/ride { Ride }
import ../ride/turn { Mood }
import ../vector { Vector }
import ./children { dial_radius }
import ./gauges { side_count_in_words }
import ./layout { Patch, patch_under, take_room }
import ./shapes { Pen, cream, night, set_lettering, stroke, trace_lines, write }
import ./signs { draw_sign }

// Each of these is half of a label's width and height.
const half_sign = Vector { x: 12.0, y: 12.0 }
const half_plate = Vector { x: 29.0, y: 12.0 }
const half_tag = Vector { x: 42.0, y: 9.5 }

// These are the sizes of the type on a plate and on a tag.
const name_size = 11.5
const tag_size = 12.0

// These measure the writing on a plate, in multiples of its size. They allow for a wide font.
const letter_width = 0.8
const line_margin = 0.2
const line_height = 1.3
const longest_line = 4.8
const outline_width = 0.33

pub data Labels {
  name: Text,

  // This shows their wish.
  sign: Patch,

  // This is the room that's kept for their name and their cell's count of sides.
  plate: Patch,

  // This is the part of the plate that's written on.
  writing: Patch,

  // This says what's wrong, so a cozy child has none.
  tag: Patch? = none,
}

pub spec fn fits_mood(labels: Labels, mood: Mood) -> Bool {
  (labels.tag is none) == (mood == :cozy)
}

// Gives the labels of those in the pool, in their order. `last` is the answer for the last frame.
pub fn lay_out_labels(ride: Ride, lettering: F64, last: [Labels]) -> List<Labels> {
  claim result.size == ride.at_stage(:riding).size
  claim every index, child in ride.at_stage(:riding) {
    fits_mood(result[index], ride.mood_of(child))
  }

  riders = ride.at_stage(:riding)
  was = riders.map(child => last.first_where(labels => labels.name == child.name))
  var taken = riders.map(patch_under), laid_out = List<Labels>()
  for index, child in riders {
    sign = take_room(edit taken, child, half_sign * lettering, pi, was[index]?.sign)
    plate = take_room(edit taken, child, half_plate * lettering, pi / 2.0, was[index]?.plate)
    writing = writing_on(plate, child, lettering)
    laid_out.push(Labels { name: child.name, sign, plate, writing })
  }

  // Tags come and go, so they fit round the others and never move them.
  for index, edit labels in laid_out {
    child = riders[index]
    if ride.mood_of(child) == :cozy { continue }
    labels.tag = take_room(edit taken, child, half_tag * lettering, -pi / 2.0, was[index]?.tag)
  }

  laid_out
}

// A child who's outside has no count of sides, so only their name is written.
fn writing_on(plate: Patch, child: Child, lettering: F64) -> Patch {
  if child.space != :outside { return plate }
  line = Vector { x: letter_width * F64(child.name.size) + 2.0 * line_margin, y: line_height }
  Patch { ..plate, half: line / 2.0 * (name_size * lettering) }
}

// The parts of the pool that these labels paint over.
pub fn covered_by(laid_out: [Labels]) -> List<Patch> {
  var covered = List<Patch>()
  for labels in laid_out {
    covered.extend([labels.sign, labels.writing])
    if labels.tag is some(tag) { covered.push(tag) }
  }

  covered
}

// A stem joins each label to its child, since it may have had to move aside.
pub fn draw_stems(pen: Pen, child: Child, labels: Labels) {
  draw_stem(pen, child, labels.sign.center)
  draw_stem(pen, child, labels.plate.nearest_to(child.at))
  if labels.tag is some(tag) { draw_stem(pen, child, tag.center) }
}

fn draw_stem(pen: Pen, child: Child, tip: Vector) {
  trace_lines(pen, [child.at + (tip - child.at).with_length(dial_radius - 3.0), tip])
  stroke(pen, 5.5, night)
  stroke(pen, 2.5, "white")
}

pub fn draw_labels(pen: Pen, ride: Ride, child: Child, labels: Labels, lettering: F64) {
  proved require fits_mood(labels, ride.mood_of(child))

  // A child has a tag just when they aren't cozy, and it says what's wrong.
  claim match ride.mood_of(child) {
    :cozy => draw_tag never called
    :too_tight => draw_tag(words: "Too tight!") called
    :too_big => draw_tag(words: "Too big!") called
    :outside => draw_tag(words: "Outside!") called
  }

  claim draw_tag.calls.size <= 1
  claim draw_sign(child: child, progress: ride.progress_of(child)) called

  draw_sign(pen, child, ride.progress_of(child), labels.sign.center, labels.sign.half.x)
  draw_plate(pen, ride.foam, child, labels.plate, lettering)
  if labels.tag is some(tag) {
    draw_tag(pen, "{ride.mood_of(child).label}!", tag, lettering)
  }
}

fn draw_plate(pen: Pen, foam: Foam, child: Child, plate: Patch, lettering: F64) {
  claim write(text: child.name) called
  claim if child.space is :cell(id) { write(text: side_count_in_words(foam.cells[id])) called }

  size = name_size * lettering
  if child.space is :cell(id) {
    line = Vector { y: plate.half.y / 2.0 }
    write_outlined(pen, side_count_in_words(foam.cells[id]), plate.center + line, size, "#cfdcff")
    write_outlined(pen, child.name, plate.center - line, size, "white")
  } else {
    write_outlined(pen, child.name, plate.center, size, "white")
  }
}

// A plate has no backing, which would hide a wall that's drying.
fn write_outlined(pen: Pen, words: Str, center: Vector, size: F64, color: Str) {
  claim write(text: words) called

  width = longest_line * size
  set_lettering(pen, size)
  pen.line_width = outline_width * size
  pen.stroke_style = "rgb(15 15 60 / 0.85)"
  pen.stroke_text(words, center.x, center.y, width)
  write(pen, words, center, size, color, width: width)
}

fn draw_tag(pen: Pen, words: Str, tag: Patch, lettering: F64) {
  claim write(text: words) called

  size = tag_size * lettering
  straight = Vector { x: tag.half.x - tag.half.y }
  trace_lines(pen, [tag.center - straight, tag.center + straight])
  stroke(pen, 2.0 * tag.half.y, cream)
  write(pen, words, tag.center + Vector { y: 0.5 }, size, "#b3203c", width: 1.8 * tag.half.x)
}
