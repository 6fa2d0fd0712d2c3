// The acts on the bill.
import ./course { Course, Plan }
import ./point { Point }
import ./wave { ticks_per_second }

pub table Act | title: Str       | blurb: Str {
  staircase   | "The Staircase"  | "Short steps, while the snake straightens out."
  rows        | "Scattered Rows" | "The snake has melted. Mind the gaps."
  great_leap  | "The Great Leap" | "Wait for it, and go seven cords in one leap."
  round_trip  | "There and Back" | "One whole cycle, and uphill all the way home."
  encore      | "Encore"         | "A course from a random moment of the cycle."
}

// The second of the cycle at which an encore starts.
pub type Second = Int where 0 <= it < 60

pub fn Act.next(self) -> Act { Act.all.get(Int(self) + 1) else :encore }

// The tests rehearse every course that this can be asked for.
pub fn Act.course(self, encore_start: Second = 0) -> Course {
  claim result.leads_to_goal()

  course.rehearse(@plan(encore_start)) else panic("the rehearsal found no way across")
}

// The course to put up in place of the one that's shown. `drawn` is a random second.
pub fn Act.course_after(self, shown: Course, drawn: Second) -> Course {
  claim result.leads_to_goal()
  claim if self == :encore { spots_of(result) != spots_of(shown) }

  if self != :encore { return @course() }

  // Seconds that are near each other can lead to the same ribbons.
  for second in [drawn, (drawn + 30) % 60] {
    found = @course(second)
    if spots_of(found) != spots_of(shown) { return found }
  }

  panic("two encores that are half a cycle apart have the same ribbons")
}

fn spots_of(hung: Course) -> List<Point> { hung.ribbons.map(ribbon => ribbon.spot) }

fn Act.plan(self, encore_start: Second) -> Plan {
  match self {
    :staircase => Plan { start: 54 * ticks_per_second, strides: [1, 1, 1, 2, 2, 2, 2, 2, 2] }
    :rows => Plan { start: 19 * ticks_per_second, strides: [2, 3, 1, 3] }
    :great_leap => Plan { start: 28 * ticks_per_second, strides: [7] }
    :round_trip => Plan { start: 0, strides: [3, 2], is_round_trip: true }
    :encore => Plan { start: encore_start * ticks_per_second, strides: [2, 4, 1, 6, 3] }
  }
}
