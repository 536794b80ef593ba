// Why the difference of two totals counts the marks between them.

part of tally

proof fn totals_count_marks(tally: Tally, from: Int, to: Int) {
  require from <= to
  decreases to - from

  spec last = tally.totals.size - 1
  claim range_list(from, to).count(minute => tally.has(minute))
    == tally.totals[max(0, min(to - tally.start, last))]
      - tally.totals[max(0, min(from - tally.start, last))]

  if from < to { totals_count_marks(tally, from, to - 1) }
}
