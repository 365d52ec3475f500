// The most stars that have been earned on each ride, which the browser remembers.
import json { Json }
import storage
import ./ride/plan { Plan }

// Rides are kept by name.
data Records { stars: Map<Text, Int> = Map() }
Records is Json

live records = storage.slot("records", Records {})

pub fn best_on(plan: Plan) -> Int? { @records.value.stars.get(plan.name) }

pub fn note(plan: Plan, stars: Int) {
  @records.change(it => it.stars[plan.name] = max(stars, it.stars.get(plan.name) else 0))
}
