// The children, wherever they are: in the queue, in the pool, or watching after their turn.
import browser
import math { pi, tau }
import ../foam/foam { Foam }
import ../foam/motion { pool_radius }
import ../ride/child { Child }
import ../ride/gate { gate_angle, leap_ticks }
import ../ride/ride { Ride }
import ../ride/turn { Mood, Stars }
import ../ride/wish { friend_ahead_of }
import ../vector { Vector }
import ./figure { Expression, draw_figure }
import ./gauges { side_count_in_words }
import ./layout { Labels, Patch }
import ./shapes {
  Pen, alarm, cream, disc, gold, night, set_lettering, star, stroke, trace_arc, trace_lines, write,
}
import ./signs { draw_friendship, draw_sign }

const boardwalk_middle = pool_radius + 33.0
const spacing = 0.105
const float_seconds = 1.5
const dial_radius = 24.0
const name_size = 11.5

table expression_for(mood: Mood) -> Expression {
  :cozy      => :content
  :too_tight => :squashed
  :too_big   => :worried
  :outside   => :wailing
}

claim every mood: Mood {
  (expression_for(mood) is :content | :delighted) == (mood == :cozy)
}

pub table expression_after(stars: Stars) -> Expression {
  0    => :glum
  1    => :content
  else => :delighted
}

// `lettering` enlarges the words on a small screen. `labels` are for those in the pool, in order.
pub fn draw_children(pen: Pen, ride: Ride, time: F64, lettering: F64, labels: [Labels]) {
  claim every child in ride.at_stage(:riding) {
    draw_rider(ride: ride, child: child) called and draw_labels(ride: ride, child: child) called
  }

  draw_queue(pen, ride, time)
  riders = ride.at_stage(:riding)
  for child in riders { draw_rider(pen, ride, child, time) }
  draw_friendships(pen, ride, lettering)
  for child in ride.at_stage(:leaping) { draw_leaper(pen, ride, child, time) }
  draw_finished(pen, ride, time)

  // The labels go over everything else.
  for index, child in riders {
    draw_stem(pen, child, labels[index].sign.center)
    draw_stem(pen, child, labels[index].plate.nearest_to(child.at))
    if ride.mood_of(child) != :cozy { draw_stem(pen, child, labels[index].tag.center) }
  }

  for index, child in riders { draw_labels(pen, ride, child, labels[index], lettering) }
}

// Places are counted from the gate. The queue is on one side of it, and those who have finished are
// on the other.
fn boardwalk(place: F64) -> Vector { Vector.polar(gate_angle + place * spacing, boardwalk_middle) }

fn eased(share: F64) -> F64 { (1.0 - (share.clamp(0.0, 1.0) * pi).cos()) / 2.0 }

fn draw_queue(pen: Pen, ride: Ride, time: F64) {
  first = ride.children.find_where(child => child.stage == :queuing) else return

  // During each leap, everyone shuffles forward.
  leaper = ride.children.first_where(child => child.stage == :leaping)
  shuffle = if leaper is some(child) { 1.0 - eased(share_of_leap(ride, child)) } else { 0.0 }
  for place, child in ride.children[first..] {
    draw_figure(pen, child.look, :content, boardwalk(F64(place) + shuffle), 0.95, time)
  }
}

fn share_of_leap(ride: Ride, child: Child) -> F64 {
  F64(ride.ticks - child.since) / F64(leap_ticks)
}

fn draw_leaper(pen: Pen, ride: Ride, child: Child, time: F64) {
  leap = share_of_leap(ride, child)
  at = boardwalk(0.0).mix(child.at, leap)
  draw_figure(pen, child.look, :delighted, at, 1.1 + (leap * pi).sin(), time)
}

fn draw_rider(pen: Pen, ride: Ride, child: Child, time: F64) {
  // A child whose turn is running is drawn where they stand, with the face of their own mood.
  claim draw_figure.calls.size == 1
  claim draw_figure(
    look: child.look,
    expression: expression_for(ride.mood_of(child)),
    center: child.at,
  ) called

  mood = ride.mood_of(child)
  if mood == :outside { draw_ripples(pen, child.at, time) }
  draw_dial(pen, child, mood)
  draw_figure(pen, child.look, expression_for(mood), child.at, 1.12, time)
}

fn draw_friendships(pen: Pen, ride: Ride, lettering: F64) {
  for place, second in ride.children {
    first = friend_ahead_of(ride.children, place) else continue
    if first.stage == :riding and second.stage == :riding {
      draw_friendship(pen, first, second, lettering)
    }
  }
}

// A stem joins a label to its child, since it may have had to move aside.
fn draw_stem(pen: Pen, child: Child, tip: Vector) {
  trace_lines(pen, [child.at + (tip - child.at).with_length(dial_radius - 3.0), tip])
  stroke(pen, 5.5, night)
  stroke(pen, 2.5, "white")
}

fn draw_labels(pen: Pen, ride: Ride, child: Child, labels: Labels, lettering: F64) {
  // A child has a tag just when they aren't cozy, and it says what's wrong.
  claim match ride.mood_of(child) {
    :cozy => draw_tag never called
    :too_tight => draw_tag(words: "Too tight!") called
    :too_big => draw_tag(words: "Too big!") called
    :outside => draw_tag(words: "Outside!") called
  }

  claim draw_tag.calls.size <= 1
  claim draw_sign(child: child, progress: ride.progress_of(child)) called

  draw_sign(pen, child, ride.progress_of(child), labels.sign.center, labels.sign.half.x)
  draw_plate(pen, ride.foam, child, labels.plate, lettering)
  mood = ride.mood_of(child)
  if mood != :cozy { draw_tag(pen, "{mood.label}!", labels.tag, 12.0 * lettering) }
}

// The parts of the pool that `draw_labels` paints over. A cozy child has no tag, and the plate of
// one who's outside has only their name.
pub fn covered_by(ride: Ride, labels: [Labels], lettering: F64) -> List<Patch> {
  var covered = List<Patch>()
  for index, child in ride.at_stage(:riding) {
    its = labels[index]
    half_name = Vector { x: 0.4 * F64(child.name.size) + 0.2, y: 0.65 } * (name_size * lettering)
    covered.push(its.sign)
    covered.push(
      if child.space == :outside { Patch { ..its.plate, half: half_name } } else { its.plate }
    )
    if ride.mood_of(child) != :cozy { covered.push(its.tag) }
  }

  covered
}

fn draw_plate(pen: Pen, foam: Foam, child: Child, plate: Patch, lettering: F64) {
  claim write(text: child.name) called
  claim if child.space is :cell(id) { write(text: side_count_in_words(foam.cells[id])) called }

  size = name_size * lettering
  if child.space is :cell(id) {
    line = Vector { y: plate.half.y / 2.0 }
    write_outlined(pen, side_count_in_words(foam.cells[id]), plate.center + line, size, "#cfdcff")
    write_outlined(pen, child.name, plate.center - line, size, "white")
  } else {
    write_outlined(pen, child.name, plate.center, size, "white")
  }
}

// A plate has no backing, which would hide a wall that's drying.
fn write_outlined(pen: Pen, words: Str, center: Vector, size: F64, color: Str) {
  claim write(text: words) called

  width = 4.8 * size
  set_lettering(pen, size)
  pen.line_width = 0.33 * size
  pen.stroke_style = "rgb(15 15 60 / 0.85)"
  pen.stroke_text(words, center.x, center.y, width)
  write(pen, words, center, size, color, width: width)
}

// The ring round a child fills as their turn goes by.
fn draw_dial(pen: Pen, child: Child, mood: Mood) {
  trace_arc(pen, child.at, dial_radius)
  stroke(pen, 3.0, if mood == :cozy { "rgb(10 10 50 / 0.4)" } else { alarm })
  if child.turn.enclosed == 0 { return }
  trace_arc(
    pen,
    child.at,
    dial_radius,
    from: -pi / 2.0,
    turn: tau * F64(child.turn.enclosed) / F64(child.turn.length),
  )
  stroke(pen, 3.0, cream)
}

fn draw_ripples(pen: Pen, center: Vector, time: F64) {
  for ring in [0.0, 0.5] {
    spread = (time * 0.8 + ring).floor_mod(1.0)
    trace_arc(pen, center, dial_radius + 20.0 * spread)
    stroke(pen, 2.0, "rgb(170 220 255 / {(0.6 * (1.0 - spread)).to_fixed(2)})")
  }
}

fn draw_tag(pen: Pen, words: Str, tag: Patch, size: F64) {
  claim write(text: words) called

  straight = Vector { x: tag.half.x - tag.half.y }
  trace_lines(pen, [tag.center - straight, tag.center + straight])
  stroke(pen, 2.0 * tag.half.y, cream)
  write(pen, words, tag.center + Vector { y: 0.5 }, size, "#b3203c", width: 1.8 * tag.half.x)
}

// A child floats out of the pool in a little bubble, and joins those who finished before them.
fn draw_finished(pen: Pen, ride: Ride, time: F64) {
  finished = ride.at_stage(:done).sorted_by(child => child.since)
  for place, child in finished {
    share = eased(ride.seconds_since(child) / float_seconds)
    at = child.at.mix(boardwalk(-1.3 - F64(place)), share)
    size = 0.95 + 0.8 * (share * pi).sin()
    stars = child.turn.stars()
    draw_figure(
      pen,
      child.look,
      expression_after(stars),
      at,
      size,
      time,
      has_ribbon: ride.has_ribbon(child),
    )
    if share < 1.0 {
      disc(pen, at, 24.0 * size, "rgb(200 230 255 / 0.2)")
      stroke(pen, 1.5, "rgb(255 255 255 / 0.7)")
    }

    draw_stars(pen, stars, at + Vector { y: 16.0 * size }, 5.5 * size)
  }
}

pub fn draw_stars(pen: Pen, stars: Stars, center: Vector, radius: F64) {
  for index in 0..stars {
    at = center + Vector { x: (F64(index) - F64(stars - 1) / 2.0) * radius * 1.9 }
    star(pen, at, radius * 1.3, night)
    star(pen, at, radius, gold)
  }
}
