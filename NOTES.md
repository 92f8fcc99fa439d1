# Notes

## Open questions about the spec
- **Who finds the markup?** The spec says that markup is kept, and that the caller passes the spans that must stay. So the package parses no markup language: only the caller knows whether an attribute is layout or wording.
- **How is a character reported?** A character that's left is a leak, and a list beside a result is easy to ignore. So the plain call fails with the list, and a second call returns the text with it.
- **Is a word that contains a blocked word blocked?** No. Only whole words are, so that a caller can block a short word, or a whole dictionary.
- **Is "The" a repeat of "the"?** Yes.

## Rules that always hold
1. Every offset into my text is still valid: each character is replaced by one with the same number of bytes.
2. My text looks the same: capitals, scripts, digits, punctuation and spaces are all where they were.
3. The spans that I protect are unchanged.
4. No word is replaced by itself or by a word that I blocked.
5. Nothing of my wording is left without my being told.
6. Repeated words match if I ask for that, and otherwise only by chance.
7. The same text, seed and settings give me the same filler.
