// Decides what each word becomes.

import ./inventor { Demand, Inventor, Occurrence, has_no_filler }
import ./limits { Limit }
import ./repeats { Repeats }

// `repeats` is none unless repeated words have to match.
pub data Replacer { inventor: Inventor, repeats: Repeats? }

// What's remembered was made with the inventor's palette and blocklist.
pub spec fn Replacer.is_sound(self) -> Bool {
  @inventor.is_sound() and if @repeats is some(repeats) { repeats.suit(@inventor.palette) }
}

// Returns a word of the same shape, or none if there's no other word that it may be replaced by. A
// word of a date or a time has `choices`, and keeps to the first of them that it can.
pub fn Replacer.replace(edit self, occurrence: Occurrence, choices: [Limit]?) -> Text? {
  proved require @is_sound()
  claim @is_sound() and @inventor.is_like(old @inventor)
  claim if result is some(filler) { @inventor.may_use(filler, occurrence.word) }
  claim if result is none
      and choices is none
      and occurrence.site is none
      and @inventor.palette.can_change(occurrence.word) {
    has_no_filler(occurrence.word, occurrence.neighbors, @inventor.palette, @inventor.blocklist)
  }

  best_first = choices else return @recall_or_invent(occurrence, :nothing)
  for limit in best_first {
    if @recall_or_invent(occurrence, :within([limit])) is some(filler) { return filler }
  }

  none
}

fn Replacer.recall_or_invent(edit self, occurrence: Occurrence, demand: Demand) -> Text? {
  proved require @is_sound()

  if edit @repeats is some(repeats) {
    repeats.recall_or_invent(occurrence, demand, edit @inventor)
  } else {
    @inventor.invent(occurrence, demand)
  }
}
