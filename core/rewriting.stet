// Writes a text out again, with filler in place of its words.

import ./characters { key_of, shapes }
import ./replacer { Replacer }
import ./spans { Span }
import ./words

// A word that can't be replaced stays as it is.
pub fn rewrite(text: Str, found: [Span], edit replacer: Replacer) -> Text {
  proved require spans.are_in_order(found, text)
  claim shapes(result) == shapes(text) and result.size == text.size
  claim every at in 0..text.size { result.is_boundary(at) == text.is_boundary(at) }
  claim only_changes(result, text, found)
  claim every word in found { is_settled(word, result, text, replacer.blocklist.keys) }
  claim identical(replacer, Replacer { ..old replacer, memory: replacer.memory })

  spec keys = replacer.blocklist.keys
  var out = ""
  for i, span in found {
    invariant identical(replacer, Replacer { ..old replacer, memory: replacer.memory })
    invariant out.size == if i == 0 { 0 } else { found[i - 1].end }
    invariant text.is_boundary(out.size) and shapes(out) == shapes(text[..out.size])
    invariant only_changes(out, text, found)
    invariant every word in found[..i] { is_settled(word, out, text, keys) }

    spec before = out
    proof characters.shapes_extend(text, out.size, span.start, out, text[out.size..span.start])
    out.add(text[out.size..span.start])
    word = text[span.start..span.end]
    next = found.get(i + 1)
    neighbors = words.neighbors(out, text[span.end..(next?.start else text.size)], next is none)
    filler = replacer.replace(word, span.start, neighbors) else word
    proof characters.shapes_extend(text, span.start, span.end, out, filler)
    out.add(filler)
    prove out.bytes[span.start..span.end] == filler.bytes
    prove out.slice(span.start, span.end) == filler
    prove is_settled(span, out, text, keys)
    prove every done in found[..i] { is_settled(done, out, text, keys) } by {
      stays_settled(done, before, out, text, keys)
    }
  }

  spec before = out
  proof characters.shapes_extend(text, out.size, text.size, out, text[out.size..])
  out.add(text[out.size..])
  proof characters.same_offsets(out, text)
  prove every done in found { is_settled(done, out, text, keys) } by {
    stays_settled(done, before, out, text, keys)
  }

  out
}

pub spec fn only_changes(filled: [u8], text: [u8], found: [Span]) -> Bool {
  every at in 0..filled.size {
    filled.get(at) == text.get(at) or any word in found { word.start <= at < word.end }
  }
}

pub spec fn is_left(word: Span, filled: [u8], text: [u8]) -> Bool {
  filled.slice(word.start, word.end) == text.slice(word.start, word.end)
}

pub spec fn is_settled(word: Span, filled: Str, text: Str, blocked: Set<Text>) -> Bool {
  opaque
  filled.slice(word.start, word.end) is some(filler)
    and text.slice(word.start, word.end) is some(real)
    and (filler == real or key_of(filler) != key_of(real) and not blocked.has(key_of(filler)))
}

proof fn stays_settled(word: Span, before: Str, after: Str, text: Str, blocked: Set<Text>) {
  require is_settled(word, before, text, blocked), before.bytes.is_prefix_of(after)
  require after.is_boundary(before.size)
  claim is_settled(word, after, text, blocked)

  prove after.slice(word.start, word.end) == before.slice(word.start, word.end)
}
