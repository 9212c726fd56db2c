// Chooses the excerpt that a field shows in a given room. Sharing asks that many times.
//
// Excerpts from the first item all break into the same lines, and a taller one never shows less. So
// `Openings` lists them once, and looks the best one up. But each later start breaks its lines in
// its own places, so a table of those could be as large as the square of the field's size. `Finder`
// searches them for each question instead, and only a field with a hit has one.

part proofs/choosing

import ../rules
import ../rules/excerpts { is_best }
import ../shapes { Fit, Frame }
import ../textcards { Field }
import ./comparing { Limits }
import ./endings { first_line_height, least_width }
import ./excerpting { Finder }
import ./openings { Openings }

// The ways to show one field on one card.
pub type Options { pub readonly frame: Frame, openings: Openings, finder: Box<Finder>? }

pub fn Options.new(field: Field, frame: Frame) -> Options {
  require least_width(field) <= frame.width and first_line_height(field) <= frame.height
  claim result.are_for(field) and result.frame == frame

  Options {
    frame,
    openings: Openings(field, frame),
    finder: if field.hit is none { none } else { Box.of(Finder(field, frame)) },
  }
}

// Returns the best excerpt that's no taller than `room`.
pub fn Options.best_fit(self, field: Field, room: Int, allows_optional: Bool) -> Fit {
  proved require @are_for(field) and room >= first_line_height(field)
  claim is_best(result, field, @frame, room, allows_optional)

  line_count = if allows_optional { field.max_lines else Int.max_value() } else { field.min_lines }
  limits = Limits { line_count, height: room }
  opening = @openings.best_fit(field, @frame, limits)
  if field.hit is some(hit) and @finder is some(finder) {
    finder.best_fit(opening, field, hit, limits)
  } else {
    opening
  }
}

pub fn Options.is_below_minimum(self, field: Field, fit: Fit) -> Bool {
  proved require @are_for(field)
  claim result == rules.is_below_minimum(fit, field, @frame)

  if fit.line_count >= field.min_lines { return false }
  if comparing.is_cut_below_minimum(fit, field, @frame) { return true }
  hit = field.hit else return false
  comparing.is_better(@best_fit(field, Int.max_value(), false), fit, hit)
}
