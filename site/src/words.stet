// How the page puts things.
import ./rules/acrobat { Acrobat }
import ./rules/forecast { Advice }
import ./rules/rig { Station }
import ./rules/wave

pub fn duration(ticks: Int) -> Text { "{wave.shown_seconds(ticks)} s" }

fn place(station: Station) -> Text {
  if station == 0 { return "the left platform" }
  if station == rig.last_station { return "the right platform" }
  "cord {station}"
}

pub fn whereabouts(acrobat: Acrobat) -> Text {
  match acrobat.posture {
    :holding => "on {place(acrobat.hold.station())}"
    :flying(_) => "leaping from {place(acrobat.hold.station())}"
    :bouncing => "bouncing back from the net"
  }
}

pub fn advice(given: Advice) -> Text {
  match given {
    :let_go(:green, :straight) => "Now! Let go without steering."
    :let_go(:green, steer) => "Now! Steer {steer.name} and let go."
    :get_ready(:green, :straight) => "Don’t steer. Let go as the green bar crosses the line."
    :get_ready(:green, steer) =>
      "Keep steering {steer.name}. Let go as the green bar crosses the line."
    :let_go(:blue, :straight) => "Now! Let go on the blue bar, without steering."
    :let_go(:blue, steer) => "Now! Steer {steer.name} and let go on the blue bar."
    :get_ready(:blue, :straight) => "Don’t steer. Let go as the blue bar crosses the line."
    :get_ready(:blue, steer) => "Steer {steer.name}, and let go as the blue bar crosses the line."
    :climb(way) => "Climb {way.name} to the gold diamond."
    :climb_to_the_bottom => "No bar in sight. Climb down to the bottom of the rope."
    :be_patient => "You’re on the mark. Wait for the pattern to come round."
    :undecided => "Looking for an opening…"
    :steer_to_safety => "Steer so that the arc doesn’t turn red."
    :take_heart => "The net has you, and your ribbons are safe."
  }
}
