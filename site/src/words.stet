// How the page puts things.
import ./rules/acrobat { Acrobat }
import ./rules/crossing { Crossing }
import ./rules/flight { Steer }
import ./rules/forecast { Advice, Forecast }
import ./rules/rig { Station }
import ./rules/wave

pub fn duration(ticks: Int) -> Text { "{wave.shown_seconds(ticks)} s" }

fn place(station: Station) -> Text {
  if station == 0 { return "the left platform" }
  if station == rig.last_station { return "the right platform" }
  "cord {station}"
}

pub fn whereabouts(acrobat: Acrobat) -> Text {
  match acrobat.posture {
    :holding => "on {place(acrobat.hold.station())}"
    :flying(_) => "leaping from {place(acrobat.hold.station())}"
    :bouncing => "bouncing back from the net"
  }
}

// The line above the bars. `forecast` has the bars that are drawn.
pub fn line_of_advice(
  crossing: Crossing,
  forecast: Forecast,
  steering: Steer,
  is_paused: Bool,
) -> Text {
  if crossing.coach is not none { return "The coach has her. Any control takes her back." }

  // A pause says what the bars are for, unless she's on a hold that has none.
  if is_paused {
    if forecast.has_bars(:green) or crossing.acrobat.posture is not :holding {
      return "Green bars show when to let go, for each way of steering."
    }

    if forecast.has_bars(:blue) { return "Blue bars show leaps that bring you nearer." }
  }

  advice(forecast.advice(crossing.acrobat, crossing.course, steering))
}

fn advice(given: Advice) -> Text {
  match given {
    :let_go(:green, :straight) => "Now! Let go without steering."
    :let_go(:green, steer) => "Now! Steer {steer.name} and let go."
    :get_ready(:green, :straight) => "Don’t steer. Let go as the green bar crosses the line."
    :get_ready(:green, steer) =>
      "Keep steering {steer.name}. Let go as the green bar crosses the line."
    :let_go(:blue, :straight) => "Now! Let go on the blue bar, without steering."
    :let_go(:blue, steer) => "Now! Steer {steer.name} and let go on the blue bar."
    :get_ready(:blue, :straight) => "Don’t steer. Let go as the blue bar crosses the line."
    :get_ready(:blue, steer) => "Steer {steer.name}, and let go as the blue bar crosses the line."
    :climb(way) => "Climb {way.name} to the gold diamond."
    :climb_to_the_bottom => "No bar in sight. Climb down to the bottom of the rope."
    :be_patient => "You’re on the mark. Wait for the pattern to come round."
    :undecided => "Looking for an opening…"
    :steer_to_safety => "Steer so that the arc doesn’t turn red."
    :take_heart => "The net has you, and your ribbons are safe."
  }
}
