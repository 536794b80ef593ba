// Counts the marked minutes between any two times, without going through them.

part tally_proof

// `totals[n]` is how many of the n minutes from `start` are marked.
pub type Tally { start: Int, totals: List<Int> } where totals.size > 0
  claim every n in 1..@totals.size { 0 <= @totals[n] - @totals[n - 1] <= 1 }

pub spec fn Tally.has(self, minute: Int) -> Bool {
  opaque
  at = minute - @start
  0 <= at < @totals.size - 1 and @totals[at] < @totals[at + 1]
}

pub spec fn Tally.count(self, from: Int, to: Int) -> Int {
  opaque

  claim result >= 0

  range_list(from, to).count(minute => @has(minute))
}

// There's one mark for each minute from `start`. No minute outside them is marked.
pub fn Tally.new(start: Int, marks: [Bool]) -> Tally {
  claim every minute: Int { result.has(minute) == (marks.get(minute - start) == true) }

  var totals: List<Int> = [0]
  for done, is_marked in marks { totals.push(totals[done] + Int(is_marked)) }
  Tally { start, totals }
}

pub fn Tally.between(self, from: Int, to: Int) -> Int {
  require from <= to
  claim result == @count(from, to)

  proof totals_count_marks(self, from, to)
  @before(to) - @before(from)
}

fn Tally.before(self, minute: Int) -> Int { @totals[(minute - @start).clamp(0, @totals.size - 1)] }
