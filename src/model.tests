// A slow model of a recovery. It keeps every fragment as it came, and goes through the journal
// number by number. It calls none of the service's functions, and agreement.tests compares the two.
import ./flags { Flag }
import ./steps { past_everything, snapshot_at, Line, Person, Piece, Slip, Step, Target, Ward }

// Each is a ward, when it changed, and up to when it didn't change again.
fn Piece.vouchers(self) -> List<(Ward, Int, Int)> {
  var found = List<(Ward, Int, Int)>()
  for line in @lines() {
    found.push((line.target.ward, line.number, line.number))
    if line.previous is some(previous) { found.push((line.target.ward, previous, line.number - 1)) }
  }

  if @checkpoint is some((ward, a, b)) { found.push((ward, min(a, b), max(a, b))) }
  found
}

// How a ward stood when it was confirmed.
data Review { doubts: List<Int>, possible: List<Int>, lost: List<Int> }

pub data Model {
  snapshot: List<Target>,
  pieces: List<Piece> = [],
  confirmed: Map<Ward, Review> = Map(),
  given: Map<Target, List<Int>> = Map(),  // with the withdrawals that were overridden
  kept: Set<Target> = Set(),
  taken: Set<Target> = Set(),
  barred: Set<Person> = Set(),
}

pub fn Model.lines(self) -> List<Line> { @pieces.flat_map(piece => piece.lines()) }

fn Model.withdrawals(self, target: Target) -> List<Int> {
  @lines()
    .filter(line => line.target == target and line.action is :withdraw)
    .map(line => line.number)
}

fn Model.holds(self, target: Target) -> Bool {
  is_in_snapshot = @snapshot.has(target)
  var by_snapshot = is_in_snapshot, by_entry = false
  for number in 1..past_everything {
    all = @lines().filter(line => line.number == number)
    here = all.filter(line => line.target == target)
    if all.is_empty() and number <= snapshot_at { by_snapshot = is_in_snapshot }
    if here.any(line => line.action is :grant) {
      by_entry = (is_in_snapshot or number > snapshot_at)
        and (@withdrawals(target).is_empty() or not @is_disputed(number))
    }

    if here.any(line => line.action is :withdraw) {
      by_snapshot = false
      by_entry = false
    }
  }

  by_snapshot or by_entry
}

fn Model.is_withdrawn(self, target: Target) -> Bool {
  not @holds(target) and not @withdrawals(target).is_empty()
}

pub fn Model.vouchers(self) -> List<(Ward, Int, Int)> {
  @pieces.flat_map(piece => piece.vouchers())
}

fn Model.highest(self) -> Int {
  max(snapshot_at, @vouchers().map(voucher => voucher.2).max() else 0)
}

pub fn Model.end(self) -> Int {
  declared = @pieces.filter_map(piece => piece.end).max()
  if declared is some(number) and number >= @highest() { number } else { past_everything }
}

// The numbers after the snapshot that no link or checkpoint rules out for the ward.
fn Model.possible(self, ward: Ward) -> List<Int> {
  own = @vouchers().filter(voucher => voucher.0 == ward)
  believed = own.filter(((_, from, _)) => {
    own.all(((_, start, to)) => start != from or own.all(other => not (from < other.1 <= to)))
  })

  var possible = List<Int>()
  for number in snapshot_at + 1..=@end() {
    if not believed.any(((_, from, to)) => from < number <= to) { possible.push(number) }
  }

  possible
}

fn Model.is_disputed(self, number: Int) -> Bool {
  here = @lines().filter(line => line.number == number).map(line => (line.target, line.action))
  wards = @vouchers().filter(voucher => voucher.1 == number).map(voucher => voucher.0)
  Set.of(here).size > 1 or Set.of(wards).size > 1
}

fn Model.is_missing(self, number: Int) -> Bool {
  number > snapshot_at and (@is_disputed(number) or @lines().all(line => line.number != number))
}

pub fn Model.doubts(self, ward: Ward) -> List<Int> {
  @possible(ward).filter(number => @is_missing(number))
}

pub fn Model.lost(self, ward: Ward) -> List<Int> {
  changes = @vouchers().filter(voucher => voucher.0 == ward).map(voucher => voucher.1)
  Set.of(changes).keys().sorted().filter(number => @is_missing(number))
}

fn Model.is_limited(self, ward: Ward) -> Bool {
  review = @confirmed.get(ward) else return not @doubts(ward).is_empty()
  @doubts(ward).any(number => not review.doubts.has(number))
    or @lost(ward).any(number => not review.lost.has(number))
}

fn Model.is_given(self, target: Target) -> Bool {
  overridden = @given.get(target) else return false
  @holds(target) or @withdrawals(target).all(number => overridden.any(known => known >= number))
}

pub fn Model.allows(self, target: Target) -> Bool {
  if @barred.has(target.person()) { return false }
  @is_given(target)
    or (@holds(target)
      and not @taken.has(target)
      and (target.permission is :chart or not @is_limited(target.ward)))
}

pub fn Model.flag(self, person: Person) -> Flag? {
  if @barred.has(person) { return :barred }
  is_cut = person.targets().any(target => {
    newest = @withdrawals(target).max() else return false
    @is_withdrawn(target)
      and [newest - 1, newest + 1].any(number => number <= @end() and @is_missing(number))
  })

  has_more =
    person.targets().any(target => @is_given(target) or (@holds(target) and not @taken.has(target)))
  has_only_cover = person.targets().any(target => @is_given(target))
    and person.targets().any(target => @is_withdrawn(target))
    and not person.targets().any(target => @holds(target))
  if (is_cut and has_more) or has_only_cover { :maybe_left } else { none }
}

pub fn Model.is_kept(self, target: Target) -> Bool { @is_given(target) and @kept.has(target) }

fn Model.has_left(self, person: Person, main: [Target]) -> Bool {
  named = @snapshot + @lines().map(line => line.target)
  counted = main.filter(target => not @is_withdrawn(target) or @is_kept(target))
  named.any(target => target.person() == person)
    and counted.all(target => target.person() != person)
}

pub fn Model.is_in_conflict(self, target: Target, main: [Target]) -> Bool {
  is_withdrawn = if @is_kept(target) {
    @holds(target) and not main.has(target)
  } else if main.has(target) {
    @taken.has(target) or @is_withdrawn(target)
  } else {
    @kept.has(target)
  }

  is_withdrawn
    or (@barred.has(target.person()) and (main.has(target) or @kept.has(target)))
    or (@kept.has(target) and @has_left(target.person(), main))
}

// Takes the step, and returns whether it was accepted.
pub fn Model.accepts(edit self, step: Step) -> Bool {
  match step {
    :load(piece) => {
      if piece.ends_too_soon() { return false }
      known = @lines().filter(line => line.action is :grant)
      for line in piece.lines() {
        is_new = line.number > snapshot_at
          and known.all(other => other.target != line.target or other.number < line.number)
        if line.action is :grant and is_new { _ = @confirmed.swap_remove(line.target.ward) }
      }

      before = copy self
      @pieces.push(piece)
      for ward, review in before.confirmed {
        if review.possible.any(number => @is_disputed(number) and not before.is_disputed(number)) {
          _ = @confirmed.swap_remove(ward)
        }
      }
    }
    :correct(Slip { wrong, right }) => {
      if @end() != wrong or @highest() > right { return false }
      for edit piece in @pieces {
        if piece.end == wrong { piece.end = right }
      }
    }
    :confirm(ward) => {
      if not @is_limited(ward) { return false }
      @confirmed[ward] = Review {
        doubts: @doubts(ward),
        possible: @possible(ward),
        lost: @lost(ward),
      }
    }
    :give(target, overrides) => {
      if @barred.has(target.person()) or @is_given(target) { return false }
      if (@is_withdrawn(target) or @taken.has(target)) and not overrides { return false }
      @given[target] = if @is_withdrawn(target) { @withdrawals(target) } else { [] }
      _ = @kept.swap_remove(target)
    }
    :take_away(target) => {
      @taken.add(target)
      _ = @given.swap_remove(target)
      _ = @kept.swap_remove(target)
    }
    :keep(target) => {
      if @barred.has(target.person()) or not @is_given(target) { return false }
      @kept.add(target)
    }
    :cancel(target) => {
      if @given.swap_remove(target) is none { return false }
      _ = @kept.swap_remove(target)
    }
    :bar(person) => {
      if @barred.has(person) { return false }
      @barred.add(person)
    }
    :lift(person) => {
      if not @barred.has(person) { return false }
      _ = @barred.swap_remove(person)
    }
  }

  true
}
