// The terms of runs' claims.

part of runs

pub spec fn Runs.are_for(self, field: Field) -> Bool {
  opaque

  @runs.size == field.items.size and every start, run in @runs {
    run.start == start and start < run.end and is_run(run, field)
  }
}

spec fn is_run(run: Line, field: Field) -> Bool {
  run.is_measured(field)
    and run.width <= max_length
    and every index in run.start..run.end - 1 { not field.items[index].ends_line }
}
