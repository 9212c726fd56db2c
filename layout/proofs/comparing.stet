// The terms in which both ways of finding an excerpt say that they found the best.

part of comparing

// The limits allow one line, and no more than the field's maximum.
pub spec fn Limits.suit(self, field: Field) -> Bool {
  @height >= field.line_height and 1 <= @line_count <= (field.max_lines else @line_count)
}

pub spec fn Limits.allow(self, fit: Fit, field: Field, frame: Frame) -> Bool {
  is_excerpt(fit, field, frame) and fit.line_count <= @line_count and fit.height <= @height
}

// `fit` is within the limits, and nothing within them that starts in low..high improves on it.
pub spec fn is_best_from(
  low: Int,
  high: Int,
  fit: Fit,
  field: Field,
  frame: Frame,
  limits: Limits,
) -> Bool {
  limits.allow(fit, field, frame) and every other: Fit {
    if low <= other.start < high and limits.allow(other, field, frame) {
      not improves_on(other, fit, field, frame)
    }
  }
}

// `a` takes no more lines or height than `b`, and ends no later.
pub spec fn is_within(a: Fit, b: Fit) -> Bool {
  a.line_count <= b.line_count and a.end <= b.end and a.height <= b.height
}
