// The most stars and the most ribbons that have been earned on each ride, which the browser
// remembers.
import json { Json }
import storage
import ./ride/plan { Plan }

// Rides are kept by name. One that was last finished before there were wishes has only stars.
data Records { stars: Map<Text, Int> = Map(), ribbons: Map<Text, Int> = Map() }
Records is Json

live records = storage.slot("records", Records {})

pub fn most_stars_on(plan: Plan) -> Int? { @records.value.stars.get(plan.name) }
pub fn most_ribbons_on(plan: Plan) -> Int? { @records.value.ribbons.get(plan.name) }

pub fn note(plan: Plan, stars: Int, ribbons: Int) {
  @records.change(it => it.note(plan.name, stars, ribbons))
}

fn Records.note(edit self, ride: Str, stars: Int, ribbons: Int) {
  // Each best goes by its own figure.
  claim @stars.get(ride) == max(stars, (old @stars).get(ride) else 0)
  claim @ribbons.get(ride) == max(ribbons, (old @ribbons).get(ride) else 0)

  // No record is ever lost or lowered, on this ride or another.
  claim every name, best in old @stars { @stars.get(name) is some(now) and now >= best }
  claim every name, best in old @ribbons { @ribbons.get(name) is some(now) and now >= best }

  @stars[ride] = max(stars, @stars.get(ride) else 0)
  @ribbons[ride] = max(ribbons, @ribbons.get(ride) else 0)
}
