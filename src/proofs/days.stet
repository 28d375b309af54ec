// A lemma for the claims on `divide`.

part of days

// If no day has two entries, a fair part for each entry is a fair part for each day.
proof fn fair_for_each_day(
  day: Day,
  parts: [CatchDay],
  entries: [LogEntry],
  value: Int,
  whole: Int,
) {
  require parts.size == entries.size
  require every i, entry in entries {
    every j in 0..i { entries[j].day < entry.day }
  }

  require every i, entry in entries {
    parts[i].day == entry.day
      and part_down(value, entry.weight.units, whole)
        <= parts[i].value.units
        <= part_up(value, entry.weight.units, whole)
  }

  spec weight = entries.sum(entry => if entry.day == day { entry.weight.units } else { 0 })
  claim part_down(value, weight, whole) <= value_on(day, parts) <= part_up(value, weight, whole)
}
