// The shapes that the row makes. A third of the way through a cycle, every third pendulum is in
// step, so there are three rows, and likewise for the other simple fractions.
import ./wave { Cord, cord_count, cycle_ticks, ticks_per_second }

// The row is in so many strands at `second`, and still looks it for `spread` seconds on each side.
pub data Formation { second: Int, strands: Int, spread: Int }

pub const formations = [
  Formation { second: 0, strands: 1, spread: 9 },
  Formation { second: 15, strands: 4, spread: 1 },
  Formation { second: 20, strands: 3, spread: 2 },
  Formation { second: 30, strands: 2, spread: 4 },
  Formation { second: 40, strands: 3, spread: 2 },
  Formation { second: 45, strands: 4, spread: 1 },
  Formation { second: 60, strands: 1, spread: 9 },
]

fn Formation.ticks_from(self, tick: Int) -> Int {
  (tick.floor_mod(cycle_ticks) - @second * ticks_per_second).abs()
}

pub fn formation_at(tick: Int) -> Formation? {
  formations.first_where(it => it.ticks_from(tick) < it.spread * ticks_per_second)
}

// This is 1 at the formation's own moment, and fades to 0 at the ends of its spread.
pub fn Formation.clarity(self, tick: Int) -> F64 {
  1.0 - (wave.seconds(@ticks_from(tick)) / F64(@spread)).powi(2)
}

pub fn Formation.cords_of(self, strand: Int) -> List<Cord> {
  var cords = List<Cord>()
  for cord in 1..=cord_count {
    if (cord - 1) % @strands == strand { cords.push(cord) }
  }

  cords
}

pub fn name_at(tick: Int) -> Str {
  formation = formation_at(tick) else return "Scattered"
  match formation.strands {
    1 if formation.ticks_from(tick) < ticks_per_second / 2 => "In line"
    1 => "Snake"
    2 => "Two rows"
    3 => "Three rows"
    else => "Four rows"
  }
}

pub fn seconds_until_line_up(tick: Int) -> Int {
  (-tick).floor_mod(cycle_ticks).ceil_div(ticks_per_second)
}
