// How the page puts things.
import ./rules/wave

pub fn duration(ticks: Int) -> Text { "{wave.seconds(ticks).to_fixed(1)} s" }
