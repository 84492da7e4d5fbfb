// Counts silent days, which are those with no class and no approved absence.
import ./days { Day, Span }

// One learner's approved absences. They may overlap.
pub type Absences { pub readonly spans: List<Span> }
  claim every i in 0..@spans.size, j in i..@spans.size { @spans[i].first <= @spans[j].first }

pub fn Absences.new(spans: [Span]) -> Absences {
  claim is_permutation(result.spans, spans)

  Absences { spans: spans.sorted_by(span => span.first) }
}

pub spec fn is_excused(spans: [Span], day: Int) -> Bool {
  any span in spans { span.first <= day <= span.last }
}

// Counts one day at a time, from `start` up to but not including `end`.
pub spec fn count_unexcused(spans: [Span], start: Int, end: Int) -> Int {
  claim 0 <= result <= max(end - start, 0)
  decreases end - start

  if end <= start { return 0 }
  count_unexcused(spans, start, end - 1) + if is_excused(spans, end - 1) { 0 } else { 1 }
}

pub fn Absences.excuses(self, day: Day) -> Bool {
  claim result == is_excused(@spans, day)

  @spans.any(span => span.has(day))
}

// The silent days after a class and before another day. That day itself isn't silent, since it's
// either the next class or today, when the learner may still come.
pub fn Absences.silent_days(self, class: Day, until: Day) -> Int {
  claim result == count_unexcused(@spans, class + 1, until)

  var silent = 0, next: Int = class + 1
  for at, span in @spans {
    invariant class < next
    invariant silent == count_unexcused(@spans, class + 1, min(next, until))

    // No absence that's been passed can cover a day that's still to be counted.
    invariant every done in @spans[..at] { done.last < next }

    if span.last < next { continue }
    leaves = max(span.first, next)
    silent += max(min(leaves, until) - next, 0)

    // The days before this absence count, and its own days don't.
    proof counts_each_day(@spans, class + 1, min(next, until), min(leaves, until))

    // So at its end, the count is the same as when it began.
    proof skips_each_day(@spans, class + 1, min(leaves, until), min(span.last + 1, until))
    next = span.last + 1
  }

  silent + max(until - next, 0)
}

// Outside an absence, each day adds one to the count.
pub proof fn counts_each_day(spans: [Span], start: Int, from: Int, to: Int) {
  require from == to or start <= from < to
  require every day in from..to { not is_excused(spans, day) }
  claim count_unexcused(spans, start, to) == count_unexcused(spans, start, from) + to - from
  decreases to - from

  if from < to { counts_each_day(spans, start, from, to - 1) }
}

// An absence pauses the count: at its end, the count is what it was at its start.
proof fn skips_each_day(spans: [Span], start: Int, from: Int, to: Int) {
  require from <= to
  require every day in from..to { is_excused(spans, day) }
  claim count_unexcused(spans, start, to) == count_unexcused(spans, start, from)
  decreases to - from

  if from < to { skips_each_day(spans, start, from, to - 1) }
}

// A stretch has at least as many silent days as any part of it.
pub proof fn grows_with_stretch(spans: [Span], start: Int, from: Int, to: Int, end: Int) {
  require start <= from, to <= end
  claim count_unexcused(spans, from, to) <= count_unexcused(spans, start, end)
  decreases end - start

  if to < end and start < end {
    grows_with_stretch(spans, start, from, to, end - 1)
  } else if start < end {
    grows_with_stretch(spans, start, from, to - 1, end - 1)
  }
}
