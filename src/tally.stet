// Counts the marked minutes between any two times, without going through them.

// `totals[n]` is how many of the n minutes from `start` are marked.
pub type Tally { start: Int, totals: List<Int> } where totals.size > 0

// There's one mark for each minute from `start`. No minute outside them is marked.
pub fn Tally.new(start: Int, marks: [Bool]) -> Tally {
  var totals: List<Int> = [0]
  for done, is_marked in marks { totals.push(totals[done] + Int(is_marked)) }
  Tally { start, totals }
}

pub fn Tally.between(self, from: Int, to: Int) -> Int {
  require from <= to

  @before(to) - @before(from)
}

fn Tally.before(self, minute: Int) -> Int { @totals[(minute - @start).clamp(0, @totals.size - 1)] }
