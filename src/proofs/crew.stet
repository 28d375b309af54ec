// Lemmas that show why counting someone's days aboard can't overflow.

part of crew

// No day is in two stints, so they can't have more days than there are day numbers.
proof fn days_aboard_fit(stints: [Stint]) {
  require are_stints_valid(stints)
  claim stints.sum(stint => stint.last - stint.first + 1) <= 1 << 32

  each_day_counts_once(stints, Int(Day.max_value()) + 1)
}

proof fn each_day_counts_once(stints: [Stint], end: Int) {
  require are_stints_valid(stints) and Day.min_value() <= end <= Day.max_value() + 1
  decreases end - Day.min_value()
  claim days_before(end, stints) <= end - Day.min_value()

  if end > Day.min_value() {
    each_day_counts_once(stints, end - 1)
    prove days_before(end, stints)
      == days_before(end - 1, stints) + times_aboard(stints, Day(end - 1))
  }
}

spec fn days_before(end: Int, stints: [Stint]) -> Int {
  stints.sum(stint => max(min(stint.last + 1, end) - stint.first, 0))
}
