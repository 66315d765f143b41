// The player's best times, which the browser keeps.
import json { Json }

pub data Records { best_seconds: Map<Text, Int> = Map() }
pub Records is Json

pub fn Records.note(edit self, street: Str, seconds: Int) {
  // The street keeps its quickest time, and no other street's is touched.
  claim @best_seconds.get(street) is some(best)
    and best == min(old @best_seconds.get(street) else seconds, seconds)
  claim every other: Text {
    other == street or @best_seconds.get(other) == (old @best_seconds).get(other)
  }

  @best_seconds[street] = min(@best_seconds.get(street) else seconds, seconds)
}

pub fn clock_face(seconds: Int) -> Text { "{seconds / 60}:{(seconds % 60).zero_pad(2)}" }

expect clock_face(65) == "1:05"

test "only a quicker time replaces a record" {
  var records = Records {}
  for seconds in [40, 25, 30] { records.note("Bin Day", seconds) }
  expect records.best_seconds.get("Bin Day") == 25
}
