# filler
Replaces real text with pronounceable nonsense of the same shape, so that a layout or a bug report can be shared without its wording.
