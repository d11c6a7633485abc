// What drawn tests are made of: a tiny hospital, pieces of its journal, and the steps of a
// recovery. driver.tests takes the steps in the service, and model.tests in the model.
import ./grants { Grant }
import ./journal { Action }

// Few values of each, so that steps often meet.
pub type Ward = icu | lab
pub type Person = ann | bo
pub type Permission = chart | order
pub data Target { ward: Ward, permission: Permission }
pub type Small = Int where 0 <= it <= 8

pub const snapshot_at = 3
pub const past_everything = 10

pub const targets =
  Ward.all.flat_map(ward => Permission.all.map(permission => Target { ward, permission }))

// Ann has three of the four, and Bo has the other.
pub fn Target.person(self) -> Person {
  if @ward is :lab and @permission is :order { :bo } else { :ann }
}

pub fn Person.targets(self) -> List<Target> { targets.filter(target => target.person() == self) }

pub fn Target.grant(self) -> Grant {
  Grant { department: @ward.name, person: @person().name, permission: @permission.name }
}

pub data Line { number: Int, action: Action, target: Target, previous: Int? = none }
pub data DrawnLine { before: Small, action: Action, target: Target, back: Small? }
pub type DrawnLines = List<DrawnLine> where it.size <= 3
pub data Piece { drawn: DrawnLines, checkpoint: (Ward, Small, Small)?, end: Small? }

pub fn Piece.ends_too_soon(self) -> Bool { @end is some(end) and end < snapshot_at }

pub fn Piece.lines(self) -> List<Line> {
  @drawn.map(line => Line {
    number: line.before + 1,
    action: line.action,
    target: line.target,
    previous: line.back.map(back => max(line.before - back, 0)),
  })
}

pub data Slip { wrong: Small, right: Small } where right < wrong

pub type Step =
  | load(Piece)
  | correct(Slip)
  | confirm(Ward)
  | give(Target, Bool)
  | take_away(Target)
  | keep(Target)
  | cancel(Target)
  | bar(Person)
  | lift(Person)

// Loads a single entry, which has no link.
pub fn load_entry(number: Int, action: Action, target: Target, end: Small? = none) -> Step {
  line = DrawnLine { before: number - 1, action, target, back: none }
  :load(Piece { drawn: [line], checkpoint: none, end })
}
