// The plain records that both layout/ and the rules speak of. They have no methods, so that the two
// share no code.

import ./textcards { Length }

// The size of a card.
pub data Frame { width: Length, height: Length }

// One way to show a field: the items in start..end, on `line_count` lines.
pub data Fit { start: Size = 0, end: Size, line_count: Size, height: Int }
