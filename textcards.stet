// Shares a card's height among several wrapping text fields. A field that's cut ends with an
// ellipsis, and leaves room for its link.

pub module

// A distance in a unit of the caller's choice, such as a terminal cell or 1/64 of a pixel. Whole
// numbers make "it fits" exact, and 32 bits leave room to add them up.
pub type Length = Int where 0 <= it <= 0xffff_ffff
pub type LineHeight = Length where it >= 1

// There's no count of 0, since a field with no line would have nowhere to show its ellipsis.
pub type LineCount = Int where it >= 1

// A measured word, or an inline item such as a badge. It's shown whole or not at all.
pub data Item {
  width: Length,
  // The space between this item and the next, if they share a line.
  space_after: Length = 0,
  // None means the field's line height. A taller item makes its line taller.
  height: Length? = none,
  // Whether the next item has to start a new line.
  ends_line: Bool = false,
}

// "More" is only wanted when something is hidden, but "View details" always is.
pub type LinkVisibility = when_cut | always

// Comes last in its field, after any ellipsis. It's as tall as the field's line height.
pub data Link {
  width: Length,
  // Left out if the link starts a line.
  space_before: Length = 0,
  visibility: LinkVisibility = :when_cut,
}

// A block of wrapping text, such as a title or a summary.
pub data Field {
  items: List<Item>,
  line_height: LineHeight,
  ellipsis_width: Length,
  link: Link? = none,
  // A higher number is more important.
  priority: Int = 0,
  // Any further line is optional. A field that needs fewer lines isn't padded.
  min_lines: LineCount = 1,
  max_lines: LineCount? = none,
} where min_lines <= (max_lines else min_lines)
