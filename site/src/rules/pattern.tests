test "at a formation's moment, two cords are in step just if they're in the same strand" {
  for formation in formations {
    tick = formation.second * 120
    for strand in 0..formation.strands {
      cords = formation.cords_of(strand)
      for cord in 1..=15 {
        expect cords.has(cord) == (wave.phase(cord, tick) == wave.phase(cords[0], tick))
      }
    }
  }
}

test "the snake melts into rows, and forms again" {
  names = [0, 3, 11, 15, 20, 24, 30, 40, 45, 57, 60, 90].map(second => name_at(second * 120))
  expect names.join(", ")
    == "In line, Snake, Scattered, Four rows, Three rows, Scattered, "
      + "Two rows, Three rows, Four rows, Snake, In line, Two rows"
}

test "the countdown to the line-up rounds up" {
  expect [0, 1, 7080, 7199, 7200, 7320].map(seconds_until_line_up) == [0, 60, 1, 1, 0, 59]
}
