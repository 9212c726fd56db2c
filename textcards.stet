// Shares a card's height among several wrapping text fields. A field that's cut ends with an
// ellipsis, and leaves room for its link.

pub module

// A distance in a unit of the caller's choice, such as a terminal cell or 1/64 of a pixel. Whole
// numbers make "it fits" exact, and 32 bits leave room to add them up.
pub type Length = Int where 0 <= it <= 0xffff_ffff

// A measured word, or an inline item such as a badge. It's shown whole or not at all.
pub data Item {
  width: Length,
  // The space between this item and the next, if they share a line.
  space_after: Length = 0,
  // None means the field's line height. A taller item makes its line taller.
  height: Length? = none,
  // Whether the next item has to start a new line.
  ends_line: Bool = false,
}
