// Which numbers of the journal have been found, and which stretches are missing.
import server/store
import ./grants { max_number, Grant, Name, Position }
import ./journal { Action }
import ./stretches { Stretches }

// What the fragments say happened at one number. A link or a checkpoint only mentions whose it was.
pub type Account = mentioned(Name) | seen(Action, Grant) | disputed

// Whether `fuller` allows for all that this account says. A dispute allows for anything.
pub spec fn Account.fits(self, fuller: Account) -> Bool {
  self == fuller
    or fuller is :disputed
    or (self is :mentioned(department)
      and fuller is :seen(_, grant)
      and grant.department == department)
}

// Neither of two differing accounts is believed over the other, since preferring the first would
// make the order of loading matter.
pub fn combine(a: Account, b: Account) -> Account {
  claim every fuller: Account { result.fits(fuller) == (a.fits(fuller) and b.fits(fuller)) }

  match (a, b) {
    (:mentioned(department), :seen(_, grant)) if department == grant.department => b
    (:seen(_, grant), :mentioned(department)) if department == grant.department => a
    else => if a == b { a } else { :disputed }
  }
}

pub proof fn accounts_combine_in_any_order(a: Account, b: Account, c: Account) {
  claim combine(a, b) == combine(b, a)
  claim combine(combine(a, b), c) == combine(a, combine(b, c))
  claim combine(a, a) == a
}

const every_number = stretches.between(0, max_number)

// `unseen` and `undisputed` start full and only shrink.
pub data Coverage {
  unseen: Stretches = every_number,
  undisputed: Stretches = every_number,
  highest: Position = 0,  // The journal is known to have reached this number.
  // What operators have given as its last number. Only the highest counts, but it may be mistyped,
  // so each of the others is kept until something is past it.
  ends: Set<Position> = Set(),
}

pub Coverage is store.Row {
  version = 2
  fn upgrade(take old: CoverageV1) -> Coverage {
    CoverageV1 { unseen, undisputed, highest, declared_end } = take old
    var coverage = Coverage { unseen, undisputed, highest }
    if declared_end is some(end) { coverage.ends.add(end) }
    coverage
  }
}

data CoverageV1 {
  unseen: Stretches = every_number,
  undisputed: Stretches = every_number,
  highest: Position = 0,
  declared_end: Position? = none,
}

pub CoverageV1 is store.Row

// What one fragment adds to a Coverage.
pub data Findings {
  seen: List<Position>,
  disputed: List<Position>,
  highest: Position,
  declared_end: Position?,
}

pub fn Coverage.add(edit self, findings: Findings) {
  claim every number: Position {
    @is_found(number)
      == ((not (old @unseen).has(number) or findings.seen.has(number))
        and (old @undisputed).has(number)
        and not findings.disputed.has(number))
  }

  claim every number: Position {
    @unseen.has(number) == ((old @unseen).has(number) and not findings.seen.has(number))
      and @undisputed.has(number)
        == ((old @undisputed).has(number) and not findings.disputed.has(number))
  }

  claim @highest == max(old @highest, findings.highest)
  claim every end: Position {
    @ends.has(end) == (((old @ends).has(end) or findings.declared_end == end) and end >= @highest)
  }

  @unseen = @unseen.minus(stretches.of_numbers(findings.seen))
  @undisputed = @undisputed.minus(stretches.of_numbers(findings.disputed))
  @highest = max(@highest, findings.highest)
  if findings.declared_end is some(end) { @ends.add(end) }
  @ends = @ends.filter(end => end >= @highest)
}

// Whether a fragment has this entry, and none disagrees with it.
pub spec fn Coverage.is_found(self, number: Int) -> Bool {
  not @unseen.has(number) and @undisputed.has(number)
}

// The journal's last number, unless nobody has declared it or something later has turned up.
pub fn Coverage.end(self) -> Position? {
  claim if result is some(end) { @ends.has(end) and end >= @highest }
  claim every end: Position {
    if @ends.has(end) and end >= @highest { result is some(last) and end <= last }
  }

  end = try @ends.keys().max()
  if end >= @highest { end } else { none }
}

// Whether this number is after the snapshot and hasn't been found. If the journal's end isn't
// known, that includes all that could have followed the last fragment.
pub spec fn Coverage.is_missing(self, snapshot_at: Position, number: Position) -> Bool {
  is_end_known = any end in @ends { end >= @highest }
  number > snapshot_at
    and not @is_found(number)
    and not (is_end_known and every end in @ends { end < number })
}

// Every number that the journal has after the snapshot, or may have.
pub fn Coverage.span(self, snapshot_at: Position) -> Stretches {
  stretches.between(snapshot_at, @end() else max_number)
}

pub fn Coverage.missing(self, snapshot_at: Position) -> Stretches {
  claim every number: Position { result.has(number) == @is_missing(snapshot_at, number) }

  @span(snapshot_at).minus(@undisputed.minus(@unseen))
}

pub fn Coverage.disputed(self) -> Stretches { every_number.minus(@undisputed) }
