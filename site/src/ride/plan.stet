// The rides on offer. `gap` is the seconds between two children, `turn` is the seconds that each
// has to spend enclosed, and `dryness` is how fast the films thin.
pub table Plan | title: Str       | children: Int | gap: Int | turn: Int | dryness: F64 {
  morning      | "Morning paddle" | 6             | 9        | 25        | 0.8
  afternoon    | "Afternoon rush" | 12            | 6        | 30        | 1.0
  evening      | "Lantern finale" | 20            | 4        | 35        | 1.2
}

pub fn Plan.most_stars(self) -> Int { @children * 3 }

// The next harder ride.
pub fn Plan.next(self) -> Plan? { Plan.all.get(Int(self) + 1) }
