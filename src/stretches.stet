// Sets of journal numbers, kept as runs so that a gap of any length costs the same.
import json { Json }
import server/store
import ./grants { Position }

// The numbers from `first` to `last`, including both.
pub data Stretch { first: Position, last: Position } where first <= last

pub type Stretches { pub readonly runs: List<Stretch> = [] }
  claim every i in 1..@runs.size { @runs[i - 1].last < @runs[i].first }

pub Stretches is store.Row

pub fn Stretches.new() -> Stretches { Stretches {} }

pub spec fn Stretches.has(self, number: Int) -> Bool {
  any run in @runs { run.first <= number <= run.last }
}

spec fn is_ascending(runs: [Stretch]) -> Bool {
  every j in 0..runs.size {
    every i in 0..j { runs[i].last < runs[j].first }
  }
}

proof fn neighbors_suffice(runs: [Stretch]) {
  require every i in 1..runs.size { runs[i - 1].last < runs[i].first }

  claim is_ascending(runs)

  if runs.size > 0 { neighbors_suffice(runs[..runs.size - 1]) }
}

pub fn Stretches.is_empty(self) -> Bool {
  claim result == every number: Int { not @has(number) }

  prove if @runs.size > 0 { @has(@runs[0].first) }
  @runs.is_empty()
}

// Whether it has any number that comes after `start`, up to and including `end`. The merge report
// asks this for every grant, so it doesn't walk the runs.
pub fn Stretches.has_any_between(self, start: Int, end: Position) -> Bool {
  claim result == any number: Position { start < number <= end and @has(number) }

  if end <= start { return false }  // Most withdrawals follow the snapshot, and need no search.
  run = @runs.get(@runs.partition_point(earlier => earlier.last <= start)) else return false
  next = max(run.first, start + 1)
  next <= end
}

pub fn Stretches.contains(self, number: Position) -> Bool {
  claim result == @has(number)

  @has_any_between(number - 1, number)
}

pub fn Stretches.ends_before(self, number: Int) -> Bool {
  if @runs.last() is some(run) { run.last < number } else { true }
}

pub fn Stretches.push(edit self, first: Position, last: Position) {
  require first <= last and @ends_before(first)

  claim every number: Int {
    @has(number) == ((old self).has(number) or first <= number <= last)
  }

  claim @ends_before(last + 1)

  @runs.push(Stretch { first, last })
}

// The numbers that come after `start`, up to and including `end`.
pub fn between(start: Position, end: Position) -> Stretches {
  claim every number: Int { result.has(number) == (start < number <= end) }

  var found = Stretches {}
  if start < end { found.push(start + 1, end) }
  found
}

pub fn every_position() -> Stretches {
  claim every number: Position { result.has(number) }

  var found = Stretches {}
  found.push(0, grants.max_number)
  found
}

pub fn of_numbers(numbers: [Position]) -> Stretches {
  claim every number: Position { result.has(number) == numbers.has(number) }
  claim result.runs.size <= numbers.size

  var found = Stretches {}
  ascending = numbers.sorted()
  for done, number in ascending {
    invariant every other: Position { found.has(other) == ascending[..done].has(other) }
    invariant if found.runs.last() is some(run) { done > 0 and run.last == ascending[done - 1] }

    if found.ends_before(number) { found.push(number, number) }
  }

  found
}

pub fn Stretches.minus(self, holes: Stretches) -> Stretches {
  claim every number: Int {
    result.has(number) == (@has(number) and not holes.has(number))
  }

  claim result.runs.size <= @runs.size + holes.runs.size

  proof neighbors_suffice(@runs)
  proof neighbors_suffice(holes.runs)

  // Every number below `from` has been decided.
  var left = Stretches {}, from = 0, run_at = 0, hole_at = 0
  while run_at < @runs.size {
    invariant 0 <= run_at <= @runs.size and 0 <= hole_at <= holes.runs.size
    invariant left.ends_before(from)
    invariant every i in 0..run_at { @runs[i].last < from }
    invariant every i in 0..hole_at { holes.runs[i].last < from }
    invariant every number: Int {
      left.has(number) == (number < from and @has(number) and not holes.has(number))
    }

    // Each run that's left ends where one of ours does, or where a hole starts.
    invariant left.runs.size
      <= run_at
        + hole_at
        + (if @runs.get(run_at) is some(ended) and ended.last < from { 1 } else { 0 })
        + (if holes.runs.get(hole_at) is some(started) and started.first <= from { 1 } else { 0 })

    run = @runs[run_at]
    hole = holes.runs.get(hole_at)
    if run.last < from {
      run_at += 1
    } else if from < run.first {
      from = run.first
    } else if hole is some(passed) and passed.last < from {
      hole_at += 1
    } else if hole is some(here) and here.first <= from {
      from = here.last + 1
    } else {
      last = if hole is some(ahead) { min(run.last, ahead.first - 1) } else { run.last }
      left.push(from, last)
      from = last + 1
    }
  }

  left
}

// This walks our runs and searches the other's, so call it on the one that has fewer.
pub fn Stretches.overlaps(self, other: Stretches) -> Bool {
  claim result == any number: Position { @has(number) and other.has(number) }

  @runs.any(run => other.has_any_between(run.first - 1, run.last))
}

// A run as clients see it. One that has no known end has no `last`.
pub data StretchView { first: Position, last: Position? }
pub StretchView is Json { writes_null = true }

pub fn Stretches.view(self) -> List<StretchView> {
  @runs.map(run => {
    StretchView {
      first: run.first,
      last: if run.last < grants.max_number { run.last } else { none },
    }
  })
}
