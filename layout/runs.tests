import random

test "runs fill a line just as single items do" (seed: u64) {
  var rng = random.new(seed)
  items = List.filled_by(rng.below(150), _ => textcards.Item {
    width: rng.below(3),
    space_after: rng.below(2),
    height: if rng.below(10) == 0 { rng.below(12) } else { none },
    ends_line: rng.below(50) == 0,
  })

  field = Field { items, line_height: 2, ellipsis_width: 1 }
  card = Frame { width: 1 + rng.below(120), height: 10 }
  runs = Runs(field, card)
  for start in 0..=items.size {
    frame = Frame { ..card, height: 2 + rng.below(9) }
    reserved = rng.below(card.width + 1)
    expect runs.filled(start, field, frame, reserved)
      == wrapping.filled(Line.empty(start, 0, 2), field, frame, reserved)
  }
}
