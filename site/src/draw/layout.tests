import ../foam/foam { with_area }
import ../ride/ride { Ride, stand, with_foam }
import ./labels { Labels, lay_out_labels }

// The left, top, right and bottom edges.
fn edges_of(center: Vector, half: Vector) -> [F64; 4] {
  [center.x - half.x, center.y - half.y, center.x + half.x, center.y + half.y]
}

fn are_apart(one: [F64; 4], other: [F64; 4]) -> Bool {
  max(one[0], other[0]) > min(one[2], other[2]) - 0.001
    or max(one[1], other[1]) > min(one[3], other[3]) - 0.001
}

// Every label that's shown is in view, and clear of the other labels and of every face.
fn expect_readable(ride: Ride, laid_out: [Labels]) {
  riders = ride.at_stage(:riding)
  expect laid_out.map(labels => labels.name) == riders.map(child => child.name)
  var shown = laid_out.map(labels => labels.sign) + laid_out.map(labels => labels.plate)
  for index, child in riders {
    expect (laid_out[index].tag is none) == (ride.mood_of(child) == :cozy)
    if laid_out[index].tag is some(tag) { shown.push(tag) }
  }

  boxes = shown.map(patch => edges_of(patch.center, patch.half))
  for index, box in boxes {
    for x in [box[0], box[2]] {
      expect [box[1], box[3]].all(y => Vector { x, y }.length() < 400.001)
    }

    expect boxes[..index].all(other => are_apart(box, other))
    expect riders.all(child => are_apart(box, edges_of(child.at, Vector { x: 16.0, y: 16.0 })))
  }
}

test "a child who has room has their sign on their left, their plate below and their tag above" {
  var ride = Ride(:morning, 1)
  stand(edit ride, 0, Vector { x: 300.0 })
  labels = lay_out_labels(ride, 1.0, [])[0]
  expect labels.sign.center.distance_to(Vector { x: 262.0 }) < 0.001
  expect labels.plate.center.distance_to(Vector { x: 300.0, y: 38.0 }) < 0.001
  expect labels.tag is some(tag) and tag.center.distance_to(Vector { x: 300.0, y: -35.5 }) < 0.001
}

test "two who share a cozy cell have their labels right beside them, however they stand" {
  var ride = Ride(:morning, 1)
  ride = with_foam(ride, with_area(ride.foam, 13, 12000.0))
  (center, lettering) = (ride.foam.cells[13].center, each(1.0, 1.5))
  for step in 0..24 {
    for distance in [0.0, 10.0, 20.0, 27.0] {
      offset = Vector.polar(F64(step) * tau / 24.0, distance)
      stand(edit ride, 0, center + offset)
      stand(edit ride, 1, center - offset)
      laid_out = lay_out_labels(ride, lettering, [])
      expect_readable(ride, laid_out)
      for index, child in ride.children[..2] {
        expect ride.mood_of(child) == :cozy
        for label in [laid_out[index].sign, laid_out[index].plate] {
          expect label.nearest_to(child.at).distance_to(child.at) < 37.0
        }
      }
    }
  }
}

test "there's room for a whole ride's labels on a phone, even if everyone stands at one point" {
  var ride = Ride(:evening, 1)
  at = each(Vector {}, Vector { x: 310.0 }, Vector { x: -220.0, y: 220.0 })
  for place in 0..20 { stand(edit ride, place, at) }
  expect_readable(ride, lay_out_labels(ride, 1.5, []))
}

test "no label hides another or a face, wherever the children stand" (points: List<(i8, i8)>) {
  set_time_limit(120s)
  var ride = Ride(:evening, 1)
  for place, (x, y) in points[..min(points.size, 20)] {
    stand(edit ride, place, Vector { x: F64(x), y: F64(y) } * 1.8)
  }

  for lettering in [1.0, 1.5] { expect_readable(ride, lay_out_labels(ride, lettering, [])) }
}

test "through a ride on a phone, labels stay readable and seldom jump" {
  set_time_limit(120s)
  var ride = Ride(:evening, 1), last = List<Labels>(), jumps = 0
  while not ride.is_over() {
    ride.tick()
    laid_out = lay_out_labels(ride, 1.5, last)
    expect_readable(ride, laid_out)
    jumps += laid_out.count(now => last.any(was => {
      was.name == now.name and was.plate.center.distance_to(now.plate.center) > 30.0
    }))

    last = laid_out
  }

  // That's two for each child.
  expect jumps <= 40
}
