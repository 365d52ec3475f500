// The children in the pool, and the order in which everyone and their labels are drawn.
import browser
import math { pi, tau }
import ../foam/foam { Foam }
import ../ride/child { Child }
import ../ride/ride { Ride }
import ../ride/turn { Mood }
import ../ride/wish { friend_ahead_of }
import ../vector { Vector }
import ./boardwalk { draw_finished, draw_leaper, draw_queue }
import ./figure { Expression, draw_figure }
import ./gauges { side_count_in_words }
import ./layout { Labels, Patch }
import ./shapes { Pen, alarm, cream, night, set_lettering, stroke, trace_arc, trace_lines, write }
import ./signs { draw_friendship, draw_sign }

const dial_radius = 24.0
const name_size = 11.5

table expression_for(mood: Mood) -> Expression {
  :cozy      => :content
  :too_tight => :squashed
  :too_big   => :worried
  :outside   => :wailing
}

claim every mood: Mood {
  (expression_for(mood) is :content | :delighted) == (mood == :cozy)
}

// `lettering` enlarges the words on a small screen. `labels` are for those in the pool, in order.
pub fn draw_children(pen: Pen, ride: Ride, time: F64, lettering: F64, labels: [Labels]) {
  claim every child in ride.at_stage(:riding) {
    draw_rider(ride: ride, child: child) called and draw_labels(ride: ride, child: child) called
  }

  draw_queue(pen, ride, time)
  riders = ride.at_stage(:riding)
  for child in riders { draw_rider(pen, ride, child, time) }
  draw_friendships(pen, ride, lettering)
  for child in ride.at_stage(:leaping) { draw_leaper(pen, ride, child, time) }
  draw_finished(pen, ride, time)

  // The labels go over everything else.
  for index, child in riders {
    draw_stem(pen, child, labels[index].sign.center)
    draw_stem(pen, child, labels[index].plate.nearest_to(child.at))
    if ride.mood_of(child) != :cozy { draw_stem(pen, child, labels[index].tag.center) }
  }

  for index, child in riders { draw_labels(pen, ride, child, labels[index], lettering) }
}

fn draw_rider(pen: Pen, ride: Ride, child: Child, time: F64) {
  // A child whose turn is running is drawn where they stand, with the face of their own mood.
  claim draw_figure.calls.size == 1
  claim draw_figure(
    look: child.look,
    expression: expression_for(ride.mood_of(child)),
    center: child.at,
  ) called

  mood = ride.mood_of(child)
  if mood == :outside { draw_ripples(pen, child.at, time) }
  draw_dial(pen, child, mood)
  draw_figure(pen, child.look, expression_for(mood), child.at, 1.12, time)
}

fn draw_friendships(pen: Pen, ride: Ride, lettering: F64) {
  for place, second in ride.children {
    first = friend_ahead_of(ride.children, place) else continue
    if first.stage == :riding and second.stage == :riding {
      draw_friendship(pen, first, second, lettering)
    }
  }
}

// A stem joins a label to its child, since it may have had to move aside.
fn draw_stem(pen: Pen, child: Child, tip: Vector) {
  trace_lines(pen, [child.at + (tip - child.at).with_length(dial_radius - 3.0), tip])
  stroke(pen, 5.5, night)
  stroke(pen, 2.5, "white")
}

fn draw_labels(pen: Pen, ride: Ride, child: Child, labels: Labels, lettering: F64) {
  // A child has a tag just when they aren't cozy, and it says what's wrong.
  claim match ride.mood_of(child) {
    :cozy => draw_tag never called
    :too_tight => draw_tag(words: "Too tight!") called
    :too_big => draw_tag(words: "Too big!") called
    :outside => draw_tag(words: "Outside!") called
  }

  claim draw_tag.calls.size <= 1
  claim draw_sign(child: child, progress: ride.progress_of(child)) called

  draw_sign(pen, child, ride.progress_of(child), labels.sign.center, labels.sign.half.x)
  draw_plate(pen, ride.foam, child, labels.plate, lettering)
  mood = ride.mood_of(child)
  if mood != :cozy { draw_tag(pen, "{mood.label}!", labels.tag, 12.0 * lettering) }
}

// The parts of the pool that `draw_labels` paints over. A cozy child has no tag, and the plate of
// one who's outside has only their name.
pub fn covered_by(ride: Ride, labels: [Labels], lettering: F64) -> List<Patch> {
  var covered = List<Patch>()
  for index, child in ride.at_stage(:riding) {
    its = labels[index]
    half_name = Vector { x: 0.4 * F64(child.name.size) + 0.2, y: 0.65 } * (name_size * lettering)
    covered.push(its.sign)
    covered.push(
      if child.space == :outside { Patch { ..its.plate, half: half_name } } else { its.plate }
    )
    if ride.mood_of(child) != :cozy { covered.push(its.tag) }
  }

  covered
}

fn draw_plate(pen: Pen, foam: Foam, child: Child, plate: Patch, lettering: F64) {
  claim write(text: child.name) called
  claim if child.space is :cell(id) { write(text: side_count_in_words(foam.cells[id])) called }

  size = name_size * lettering
  if child.space is :cell(id) {
    line = Vector { y: plate.half.y / 2.0 }
    write_outlined(pen, side_count_in_words(foam.cells[id]), plate.center + line, size, "#cfdcff")
    write_outlined(pen, child.name, plate.center - line, size, "white")
  } else {
    write_outlined(pen, child.name, plate.center, size, "white")
  }
}

// A plate has no backing, which would hide a wall that's drying.
fn write_outlined(pen: Pen, words: Str, center: Vector, size: F64, color: Str) {
  claim write(text: words) called

  width = 4.8 * size
  set_lettering(pen, size)
  pen.line_width = 0.33 * size
  pen.stroke_style = "rgb(15 15 60 / 0.85)"
  pen.stroke_text(words, center.x, center.y, width)
  write(pen, words, center, size, color, width: width)
}

// The ring round a child fills as their turn goes by.
fn draw_dial(pen: Pen, child: Child, mood: Mood) {
  trace_arc(pen, child.at, dial_radius)
  stroke(pen, 3.0, if mood == :cozy { "rgb(10 10 50 / 0.4)" } else { alarm })
  if child.turn.enclosed == 0 { return }
  trace_arc(
    pen,
    child.at,
    dial_radius,
    from: -pi / 2.0,
    turn: tau * F64(child.turn.enclosed) / F64(child.turn.length),
  )
  stroke(pen, 3.0, cream)
}

fn draw_ripples(pen: Pen, center: Vector, time: F64) {
  for ring in [0.0, 0.5] {
    spread = (time * 0.8 + ring).floor_mod(1.0)
    trace_arc(pen, center, dial_radius + 20.0 * spread)
    stroke(pen, 2.0, "rgb(170 220 255 / {(0.6 * (1.0 - spread)).to_fixed(2)})")
  }
}

fn draw_tag(pen: Pen, words: Str, tag: Patch, size: F64) {
  claim write(text: words) called

  straight = Vector { x: tag.half.x - tag.half.y }
  trace_lines(pen, [tag.center - straight, tag.center + straight])
  stroke(pen, 2.0 * tag.half.y, cream)
  write(pen, words, tag.center + Vector { y: 0.5 }, size, "#b3203c", width: 1.8 * tag.half.x)
}
