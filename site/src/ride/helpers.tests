// What the tests of a ride share. Helpers that change a ride by hand are in ride.tests.
import ../foam/knots { Space }
import ../foam/motion { ticks_a_second }
import ../foam/soundness { is_inside }
import ../vector { Vector }
import ./child { Child }
import ./ride { Ride }

// This is in the pool, and well clear of a new raft.
pub const open_water = Vector { x: 300.0 }

pub fn run_ticks(edit ride: Ride, ticks: Int) {
  for _ in 0..ticks { ride.tick() }
}

pub fn run(edit ride: Ride, seconds: Int) { run_ticks(edit ride, seconds * ticks_a_second) }

pub fn run_to_end(edit ride: Ride) {
  while not ride.is_over() { ride.tick() }
}

pub fn child_named(ride: Ride, name: Str) -> Child {
  ride.children.first_where(child => child.name == name) else panic("they're on this raft")
}

// The middle of the longest wall that parts two children, who are given by their places.
pub fn wall_between(ride: Ride, one: Int, other: Int) -> Vector? {
  :cell(cell) = ride.children[one].space else return none
  films = ride.foam.walls_of(cell)
    .filter(end => ride.foam.net.right_of(end) == ride.children[other].space)
    .map(end => ride.foam.shape.film(end))
  films.max_by(film => film.length())?.point_at(0.5)
}

// Each riding child is inside the outline of their own cell, and of no other.
pub fn expect_children_placed(ride: Ride) {
  for child in ride.at_stage(:riding) {
    around = ride.foam.cells.keys().filter(cell => is_inside(child.at, ride.foam.outline(cell)))
    expect around.map(cell => Space.cell(cell))
      == if child.space == :outside { [] } else { [child.space] }
  }
}
