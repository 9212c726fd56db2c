// Shows that the best excerpt has its hit in view.

part of hits

pub proof fn best_is_in_view(
  fit: Fit,
  field: Field,
  frame: Frame,
  room: Int,
  allows_optional: Bool,
) {
  require excerpts.is_best(fit, field, frame, room, allows_optional)
  require refusals.needed_width(field) <= frame.width
  claim is_in_view(fit, field, frame, room, allows_optional)

  prove if field.hit is not none {
    field.line_height <= room
      and is_excerpt(Fit { end: 0, line_count: 1, height: field.line_height }, field, frame)
  }
}
