// Writes each section of the answer as text.
import ./record { Record }

pub fn summary(received: Record, repeats: Int) -> Text {
  gaps = received.gaps()
  listed = if gaps.is_empty() { "none" } else { gaps.map(gap => gap.text()).join(", ") }
  ignored = if repeats == 0 { "" } else { ", {repeats.with_noun("repeat", "repeats")} ignored" }
  "Reports: {received.reports.size} received{ignored}\nGaps: {listed}\n"
}
