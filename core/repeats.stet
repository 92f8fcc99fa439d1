// Gives each repeat of a word the filler that the word had first. It looks ahead to choose filler
// that suits those repeats, and then remembers it.

import ./blocklist { Blocklist }
import ./capitals { Capitals }
import ./inventor { Demand, Inventor, Occurrence }
import ./limits { Limit }
import ./memory { Memory }
import ./palette { Palette }
import ./shapes { shapes_of }
import ./words { Neighbors }

pub data Repeats {
  // A number's first filler has to suit the dates and times that it's repeated in.
  limits: Map<Text, Set<Limit>>,

  // A word's has to suit the capitals that it's repeated in.
  capitals: Capitals?,

  memory: Memory = Memory(),

  // Filler that keeps a fixed character would give it away in a repeat where it isn't reported. So
  // it's remembered apart, by the places of those characters.
  fixed_memories: Map<List<Int>, Memory> = Map(),
}

// What's remembered was made with this palette.
pub spec fn Repeats.suit(self, palette: Palette) -> Bool {
  @memory.suits(palette) and every _, remembered in @fixed_memories { remembered.suits(palette) }
}

pub fn Repeats.recall_or_invent(
  edit self,
  occurrence: Occurrence,
  demand: Demand,
  edit inventor: Inventor,
) -> Text? {
  proved require inventor.is_sound(), @suit(inventor.palette)
  claim inventor.is_sound() and inventor.is_like(old inventor) and @suit(inventor.palette)
  claim if result is some(filler) { inventor.may_use(filler, occurrence.word) }
  claim identical(self, Repeats { ..old self, memory: @memory, fixed_memories: @fixed_memories })

  // Earlier filler gives way where it can't stand. What stands in for it isn't remembered, so that
  // later repeats still match the first.
  recalled = @recall(occurrence, inventor)
  if recalled is some(earlier) and not can_stand(earlier, occurrence, demand, inventor.blocklist) {
    return inventor.invent(occurrence, demand)
  }

  filler = try (recalled
    else @invent_for_all(occurrence, demand, edit inventor)
    else inventor.invent(occurrence, demand))
  @remember(occurrence, filler)
  filler
}

// Filler that was made elsewhere may spell a blocked word with new neighbors, make a date false, or
// not fit its place in a page.
fn can_stand(filler: Str, occurrence: Occurrence, demand: Demand, blocklist: Blocklist) -> Bool {
  not blocklist.has_beside(filler, occurrence.neighbors)
    and demand.limits().all(limit => limit.allows(filler))
    and (occurrence.site?.fits(filler, occurrence.word) else true)
}

fn Repeats.recall(self, occurrence: Occurrence, inventor: Inventor) -> Text? {
  word = occurrence.word
  apart = if fixed_places(occurrence) is some(places) {
    @fixed_memories.get(places)?.recall(word, inventor.palette)
  } else {
    none
  }

  filler = try (apart else @memory.recall(word, inventor.palette))
  if inventor.blocklist.allows(word, filler, Neighbors {}) { filler } else { none }
}

fn Repeats.remember(edit self, occurrence: Occurrence, filler: Str) {
  proved require shapes_of(filler) == shapes_of(occurrence.word)

  if fixed_places(occurrence) is some(places) {
    @fixed_memories.get_or_insert(places, Memory()).remember(occurrence.word, filler)
  } else {
    @memory.remember(occurrence.word, filler)
  }
}

// Returns none unless the word has a fixed character.
fn fixed_places(occurrence: Occurrence) -> List<Int>? {
  places = (try occurrence.site).fixed_places()
  if places.is_empty() { none } else { places }
}

// Returns filler that suits the word's repeats too, if they ask for anything and there is some.
fn Repeats.invent_for_all(
  self,
  occurrence: Occurrence,
  demand: Demand,
  edit inventor: Inventor,
) -> Text? {
  proved require inventor.is_sound()

  if @limits.get(occurrence.word) is some(others) {
    return inventor.invent(occurrence, :within(others.keys() + demand.limits()))
  }

  inventor.invent(occurrence, :recasable(try @capitals?.recasing_of(occurrence.word)))
}
