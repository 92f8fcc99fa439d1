// Brings a random word close to the width of a real one. Only the real word's total width is used,
// because following it letter by letter would show where its narrow and wide letters are.

import random { Rng }
import ./slots { Slot }

pub data Target { width: Int, tolerance_percent: Size }

pub fn Target.is_met_by(self, width: Int) -> Bool {
  i128(@distance(width)) * 100 <= i128(@width) * @tolerance_percent
}

pub fn Target.distance(self, width: Int) -> Int { (width - @width).abs() }

// Redraws each slot in turn, and keeps each change that comes closer, until the target is met or
// the tries run out. Returns the width that it reached.
pub fn approach(target: Target, row: [Slot], edit picks: [Int], tries: Int, edit rng: Rng) -> Int {
  var width = 0
  for i, slot in row {
    if not slot.choices.is_empty() { width += slot.choices[picks[i]].width }
  }

  if row.is_empty() { return width }
  var i = rng.below(row.size), new_at = slots.find_new(row, picks)
  for _ in 0..tries {
    if target.is_met_by(width) { break }
    i = if i + 1 < row.size { i + 1 } else { 0 }
    choices = row[i].choices
    if choices.is_empty() { continue }

    pick = rng.below(choices.size)
    changed = width - choices[picks[i]].width + choices[pick].width
    if target.distance(changed) >= target.distance(width) { continue }

    // The real word fits perfectly, and so do most that read like it, so a short one would draw
    // every attempt to itself. One slot that reads differently is enough to prevent that.
    previous = replace(edit picks[i], pick)
    if new_at == i {
      other = slots.find_new(row, picks) else {
        picks[i] = previous
        continue
      }

      new_at = other
    }

    width = changed
  }

  width
}
