// The terms of choosing's claims.

part of choosing

pub spec fn Options.are_for(self, field: Field) -> Bool {
  opaque

  least_width(field) <= @frame.width
    and @openings.are_for(field, @frame)
    and if field.hit is not none { @finder is some(finder) and finder.is_for(field, @frame) }
}
