// Decides what each word becomes.

import ./inventor { Demand, Inventor, Occurrence, has_no_filler, hides }
import ./limits { Limit }
import ./repeats { Repeats }
import ./shapes { shapes_of }

// `repeats` is none unless repeated words have to match.
pub data Replacer { inventor: Inventor, repeats: Repeats? }

// What's remembered was made with the inventor's palette and blocklist.
pub spec fn Replacer.is_sound(self) -> Bool {
  @inventor.is_sound() and if @repeats is some(repeats) { repeats.suit(@inventor.palette) }
}

// Returns a word of the same shape, or none if there's no other word that it may be replaced by. A
// word of a date or a time has `choices`, and keeps to the first of them that it can.
pub fn Replacer.replace(edit self, occurrence: Occurrence, choices: [Limit]?) -> Text? {
  proved require @is_sound()
  spec word = occurrence.word
  spec palette = (old @inventor).palette
  spec blocklist = (old @inventor).blocklist

  claim @is_sound() and @inventor.is_like(old @inventor)
  claim if result is some(filler) { shapes_of(filler) == shapes_of(word) }
  claim if result is some(filler) { palette.keeps_stuck(filler, word) }
  claim if result is some(filler) { filler != word and hides(filler, word, blocklist) }
  claim if result is none
      and choices is none
      and occurrence.site is none
      and palette.can_change(word) {
    has_no_filler(word, occurrence.neighbors, palette, blocklist)
  }

  best_first = choices else return @recall_or_invent(occurrence, :nothing)
  for limit in best_first {
    if @recall_or_invent(occurrence, :within([limit])) is some(filler) { return filler }
  }

  none
}

fn Replacer.recall_or_invent(edit self, occurrence: Occurrence, demand: Demand) -> Text? {
  proved require @is_sound()

  if edit @repeats is some(repeats) {
    repeats.recall_or_invent(occurrence, demand, edit @inventor)
  } else {
    @inventor.invent(occurrence, demand)
  }
}
