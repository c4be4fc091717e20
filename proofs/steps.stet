part of steps

// An item's span starts as its first step does, and ends as its last one does.
proof fn span_is_from_ends<T: Owned + Copy>(steps: [Step<T>], index: Int) {
  claim identical(span(steps, index), between(first_of(steps, index), last_of(steps, index)))

  if steps.find_where(step => step.index == index) is some(first) { span_starts(steps, first) }
  if steps.find_last_where(step => step.index == index) is some(last) { span_ends(steps, last) }
}

spec fn between<T: Owned + Copy>(first: Step<T>?, last: Step<T>?) -> Span<T>? {
  Step { before, starts_early, .. } = try first
  Step { after, ends_late, .. } = try last
  Span { values: Values { before, after }, starts_early, ends_late }
}

proof fn span_starts<T: Owned + Copy>(steps: [Step<T>], first: Int) {
  spec step = steps[first]

  require 0 <= first < steps.size, every at in 0..first { steps[at].index != step.index }
  decreases steps.size

  claim span(steps, step.index) is some(whole)
    and identical(whole.values.before, step.before)
    and whole.starts_early == step.starts_early

  if first < steps.size - 1 { span_starts(steps[..steps.size - 1], first) }
}

proof fn span_ends<T: Owned + Copy>(steps: [Step<T>], last: Int) {
  spec step = steps[last]

  require 0 <= last < steps.size, every at in last + 1..steps.size { steps[at].index != step.index }
  decreases steps.size

  claim span(steps, step.index) is some(whole)
    and identical(whole.values.after, step.after)
    and whole.ends_late == step.ends_late

  if last < steps.size - 1 { span_ends(steps[..steps.size - 1], last) }
}

pub proof fn lone_step_is_span<T: Owned + Copy>(steps: [Step<T>], at: Int) {
  require are_ascending(steps), 0 <= at < steps.size
  claim identical(span(steps, steps[at].index), between(steps[at], steps[at]))

  span_starts(steps, at)
  span_ends(steps, at)
}
