// The children in the pool, and the order in which everyone and their labels are drawn.
import browser
import math { pi, tau }
import ../ride/child { Child }
import ../ride/ride { Ride }
import ../ride/turn { Mood }
import ../ride/wish { friend_ahead_of }
import ../vector { Vector }
import ./boardwalk { draw_finished, draw_leaper, draw_queue }
import ./figure { Expression, draw_figure }
import ./labels { Labels, draw_labels, draw_stems, fits_mood }
import ./shapes { Pen, alarm, cream, stroke, trace_arc }
import ./signs { draw_friendship }

pub const dial_radius = 24.0

table expression_for(mood: Mood) -> Expression {
  :cozy      => :content
  :too_tight => :squashed
  :too_big   => :worried
  :outside   => :wailing
}

claim every mood: Mood {
  (expression_for(mood) is :content | :delighted) == (mood == :cozy)
}

// `lettering` enlarges the words on a small screen. `labels` are for those in the pool, in order.
pub fn draw_children(pen: Pen, ride: Ride, time: F64, lettering: F64, labels: [Labels]) {
  proved require labels.size == ride.at_stage(:riding).size
  proved require every index, child in ride.at_stage(:riding) {
    fits_mood(labels[index], ride.mood_of(child))
  }

  claim every child in ride.at_stage(:riding) {
    draw_rider(ride: ride, child: child) called and draw_labels(ride: ride, child: child) called
  }

  draw_queue(pen, ride, time)
  riders = ride.at_stage(:riding)
  for child in riders { draw_rider(pen, ride, child, time) }
  draw_friendships(pen, ride, lettering)
  for child in ride.at_stage(:leaping) { draw_leaper(pen, ride, child, time) }
  draw_finished(pen, ride, time)

  // The labels go over everything else.
  for index, child in riders { draw_stems(pen, child, labels[index]) }
  for index, child in riders { draw_labels(pen, ride, child, labels[index], lettering) }
}

fn draw_rider(pen: Pen, ride: Ride, child: Child, time: F64) {
  // A child whose turn is running is drawn where they stand, with the face of their own mood.
  claim draw_figure.calls.size == 1
  claim draw_figure(
    look: child.look,
    expression: expression_for(ride.mood_of(child)),
    center: child.at,
  ) called

  mood = ride.mood_of(child)
  if mood == :outside { draw_ripples(pen, child.at, time) }
  draw_dial(pen, child, mood)
  draw_figure(pen, child.look, expression_for(mood), child.at, 1.12, time)
}

fn draw_friendships(pen: Pen, ride: Ride, lettering: F64) {
  for place, second in ride.children {
    first = friend_ahead_of(ride.children, place) else continue
    if first.stage == :riding and second.stage == :riding {
      draw_friendship(pen, first, second, lettering)
    }
  }
}

// The ring round a child fills as their turn goes by.
fn draw_dial(pen: Pen, child: Child, mood: Mood) {
  trace_arc(pen, child.at, dial_radius)
  stroke(pen, 3.0, if mood == :cozy { "rgb(10 10 50 / 0.4)" } else { alarm })
  if child.turn.enclosed == 0 { return }
  trace_arc(
    pen,
    child.at,
    dial_radius,
    from: -pi / 2.0,
    turn: tau * F64(child.turn.enclosed) / F64(child.turn.length),
  )
  stroke(pen, 3.0, cream)
}

fn draw_ripples(pen: Pen, center: Vector, time: F64) {
  for ring in [0.0, 0.5] {
    spread = (time * 0.8 + ring).floor_mod(1.0)
    trace_arc(pen, center, dial_radius + 20.0 * spread)
    stroke(pen, 2.0, "rgb(170 220 255 / {(0.6 * (1.0 - spread)).to_fixed(2)})")
  }
}
