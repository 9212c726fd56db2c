// That a reader can see why a result matched, which is the end of rule 5 of NOTES.md. These say
// nothing of how excerpts are ranked, so that a slip there can't change them too. Only claims use
// these.

part proofs/hits

import ../rules { fit_of, frame_of }
import ../shapes { Fit, Frame }
import ../textcards { Card, Field, FieldLayout }
import ./excerpts { is_allowed, is_excerpt }
import ./refusals
import ./spare_room { may_have_optional, within_reach }

pub spec fn are_in_view(row: [List<FieldLayout>], cards: [Card]) -> Bool {
  opaque

  row.size == cards.size and every at, card in cards {
    row[at].size == card.fields.size and every index, field in card.fields {
      is_in_view(
        fit_of(row[at][index]),
        field,
        frame_of(card),
        within_reach(row, card, index),
        may_have_optional(field.priority, row, cards),
      )
    }
  }
}

// The field shows its whole hit if any excerpt could, in `room` and the lines that it's allowed.
// And it hides its start only to show some of the hit.
pub spec fn is_in_view(
  fit: Fit,
  field: Field,
  frame: Frame,
  room: Int,
  allows_optional: Bool,
) -> Bool {
  opaque

  hit = field.hit else return fit.start == 0
  fit.start <= hit.start and (fit.start == 0 or fit.end > hit.start) and every other: Fit {
    if is_excerpt(other, field, frame)
        and other.end >= hit.end
        and is_allowed(other, field, room, allows_optional) {
      fit.end >= hit.end
    }
  }
}
