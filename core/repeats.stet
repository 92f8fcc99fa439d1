// Gives each repeat of a word the filler that the word had first. It looks ahead to choose filler
// that suits those repeats, and then remembers it.

import ./capitals { Capitals }
import ./inventor { Inventor, Occurrence }
import ./limits { Limit }
import ./memory { Memory }
import ./palette { Palette }
import ./shapes { shapes_of }
import ./sites { Site }
import ./words { Neighbors }

pub data Repeats {
  // A number's first filler has to suit the dates and times that it's repeated in.
  limits: Map<Text, Set<Limit>>,

  // A word's has to suit the capitals that it's repeated in.
  capitals: Capitals,

  memory: Memory = Memory(),

  // Filler that keeps a fixed character would give it away in a repeat where it isn't reported. So
  // it's remembered apart, by the places of those characters.
  fixed_memories: Map<List<Int>, Memory> = Map(),
}

// What's remembered was made with this palette.
pub spec fn Repeats.suit(self, palette: Palette) -> Bool {
  @memory.suits(palette) and every _, remembered in @fixed_memories { remembered.suits(palette) }
}

pub fn Repeats.recall_or_invent(
  edit self,
  occurrence: Occurrence,
  edit inventor: Inventor,
) -> Text? {
  proved require inventor.is_sound(), @suit(inventor.palette)
  claim identical(self, Repeats { ..old self, memory: @memory, fixed_memories: @fixed_memories })

  // Earlier filler can spell a blocked word with new neighbors, or not fit a new site, and then it
  // gives way. What stands in for it isn't remembered, so that later repeats still match the first.
  recalled = @recall(occurrence, inventor)
  if recalled is some(earlier)
      and (inventor.blocklist.has_beside(earlier, occurrence.neighbors)
        or not occurrence.site.fits(earlier, occurrence.word)) {
    return inventor.invent(occurrence)
  }

  filler =
    try (recalled else @invent_for_all(occurrence, edit inventor) else inventor.invent(occurrence))
  @remember(occurrence, filler)
  filler
}

fn Repeats.recall(self, occurrence: Occurrence, inventor: Inventor) -> Text? {
  word = occurrence.word
  apart = @fixed_memories.get(occurrence.site.fixed_places())?.recall(word, inventor.palette)
  filler = try (apart else @memory.recall(word, inventor.palette))
  if inventor.blocklist.allows(word, filler, Neighbors {}) { filler } else { none }
}

fn Repeats.remember(edit self, occurrence: Occurrence, filler: Str) {
  proved require shapes_of(filler) == shapes_of(occurrence.word)

  fixed = occurrence.site.fixed_places()
  if fixed.is_empty() {
    @memory.remember(occurrence.word, filler)
  } else {
    @fixed_memories.get_or_insert(fixed, Memory()).remember(occurrence.word, filler)
  }
}

// Returns filler that suits the word's repeats too, if they ask for anything and there is some.
fn Repeats.invent_for_all(self, occurrence: Occurrence, edit inventor: Inventor) -> Text? {
  proved require inventor.is_sound()

  site = occurrence.site
  if @limits.get(occurrence.word) is some(others) {
    all = others.keys() + site.limits
    return inventor.invent(Occurrence { ..occurrence, site: Site { ..site, limits: all } })
  }

  recased = try @capitals.recased.get(occurrence.word)
  inventor.invent(Occurrence {
    ..occurrence,
    site: Site { ..site, recased, paired: @capitals.paired },
  })
}
