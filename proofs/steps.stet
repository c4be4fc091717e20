part of steps

// An item's span starts as its first step does, and ends as its last one does.
proof fn span_is_from_ends<T: Owned + Copy>(steps: [Step<T>], index: Int) {
  claim identical(span(steps, index), between(first_of(steps, index), last_of(steps, index)))
}

spec fn between<T: Owned + Copy>(first: Step<T>?, last: Step<T>?) -> Span<T>? {
  Step { before, starts_early, .. } = try first
  Step { after, ends_late, .. } = try last
  Span { values: Values { before, after }, starts_early, ends_late }
}

pub proof fn lone_step_is_span<T: Owned + Copy>(steps: [Step<T>], at: Int) {
  require are_ascending(steps), 0 <= at < steps.size
  claim identical(span(steps, steps[at].index), between(steps[at], steps[at]))
}
