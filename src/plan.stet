// The intersection's movements, their times, and the table of which may run together.
import json { Json }

// These two keep a list of all the lights within one datagram.
pub const max_movements = 64
pub const max_name_size = 32

const name_bytes = ascii_set_where(c => c is 'a'..='z' | 'A'..='Z' | '0'..='9' | '_' | '-')

pub type Name = Text
  where 1 <= it.size <= max_name_size and it.bytes.all(c => name_bytes.has(c)),
    "must be 1 to 32 letters, digits, _ or -"

pub type Ticks = Int where 1 <= it <= 1_000_000_000

// The default `emergency_max` is four holds, which may be more than a file could give.
type EmergencyMax = Int where 1 <= it <= 4_000_000_000

// A plan as its file has it. Any two movements that share a group in `together` may run together.
pub data PlanFile {
  vehicles: List<Vehicle>,
  crossings: List<Crossing> = [],
  together: List<List<Name>>,
  emergency_hold: Ticks = 300,
  emergency_max: Ticks? = none,
}
  where emergency_max is not some(ticks) or ticks > emergency_hold,
    "emergency_max must be more than emergency_hold"

pub PlanFile is Json { null_is_none = false }

pub data Vehicle {
  name: Name,
  min_green: Ticks,
  extension: Ticks,
  max_green: Ticks,
  yellow: Ticks,
  clearance: Ticks,
}
  where min_green <= max_green, "min_green can't be more than max_green",
    extension <= max_green, "extension can't be more than max_green"

pub data Crossing { name: Name, walk: Ticks, dont_walk: Ticks, clearance: Ticks }

// A crossing's walk is its green, and its flashing "don't walk" is its yellow.
pub data Movement { name: Name, kind: Kind, min_green: Ticks, yellow: Ticks, clearance: Ticks }
  where kind is not :vehicle(extension, max_green) or max(min_green, extension) <= max_green

pub type Kind = vehicle(extension: Ticks, max_green: Ticks) | crossing

pub fn Movement.shortest_turn(self) -> Int { @min_green + @yellow + @clearance }

fn Vehicle.movement(self) -> Movement {
  kind = Kind.vehicle(@extension, @max_green)
  Movement { name: @name, kind, min_green: @min_green, yellow: @yellow, clearance: @clearance }
}

fn Crossing.movement(self) -> Movement {
  Movement {
    name: @name,
    kind: :crossing,
    min_green: @walk,
    yellow: @dont_walk,
    clearance: @clearance,
  }
}

pub type PlanError = no_movements | too_many_movements | repeated_name(Name) | unknown_name(Name)

pub PlanError is Shown {
  fn text(self) -> LogLine {
    match self {
      :no_movements => "the plan has no movements"
      :too_many_movements => "the plan has more than {max_movements} movements"
      :repeated_name(name) => "two movements are named {name}"
      :unknown_name(name) => "`together` names {name}, which isn't a movement"
    }
  }
}

// The rest of the program knows a movement by its position in `movements`.
pub type Plan {
  pub readonly movements: List<Movement>,
  pub readonly emergency_hold: Ticks,        // how much green one emergency request is good for
  pub readonly emergency_max: EmergencyMax,  // the same for one responder, however it renews
  together: List<List<Bool>>,
}
  claim @together.size == @movements.size and every row in @together { row.size == @movements.size }

pub fn Plan.new(file: PlanFile) -> Plan fails PlanError {
  // Two movements are rivals exactly when no group in the file lists them both.
  claim if succeeds {
    every a, first in result.movements {
      every b, second in result.movements {
        result.are_rivals(a, b)
          == (a != b
            and not any group in file.together { group.has(first.name) and group.has(second.name) })
      }
    }
  }

  // Each movement keeps all the times that the file gives it.
  claim if succeeds {
    result.size() == file.vehicles.size + file.crossings.size
      and result.emergency_hold == file.emergency_hold
      and result.emergency_max == (file.emergency_max else (4 * file.emergency_hold))
      and every at, vehicle in file.vehicles {
        result.movements[at].name == vehicle.name
          and result.movements[at].kind == :vehicle(vehicle.extension, vehicle.max_green)
          and result.movements[at].min_green == vehicle.min_green
          and result.movements[at].yellow == vehicle.yellow
          and result.movements[at].clearance == vehicle.clearance
      }
      and every at, crossing in file.crossings {
        movement = result.movements[file.vehicles.size + at]
        movement.name == crossing.name
          and movement.kind is :crossing
          and movement.min_green == crossing.walk
          and movement.yellow == crossing.dont_walk
          and movement.clearance == crossing.clearance
      }
  }

  movements = file.vehicles.map(Vehicle.movement) + file.crossings.map(Crossing.movement)
  check_names(movements, file.together)
  together = movements.map(a => movements.map(b => share_group(file.together, a.name, b.name)))
  emergency_max: EmergencyMax = file.emergency_max else (4 * file.emergency_hold)
  Plan { movements, emergency_hold: file.emergency_hold, emergency_max, together }
}

fn check_names(movements: [Movement], groups: [List<Name>]) fails PlanError {
  if movements.is_empty() { fail :no_movements }
  if movements.size > max_movements { fail :too_many_movements }

  var names = Set<Name>()
  for movement in movements {
    if not names.add(movement.name) { fail :repeated_name(movement.name) }
  }

  for group in groups {
    for name in group {
      if not names.has(name) { fail :unknown_name(name) }
    }
  }
}

fn share_group(groups: [List<Name>], a: Name, b: Name) -> Bool {
  groups.any(group => group.has(a) and group.has(b))
}

pub fn Plan.size(self) -> Size { @movements.size }

pub fn Plan.find(self, name: Str) -> Size? {
  @movements.find_where(movement => movement.name == name)
}

pub fn Plan.name(self, at: Size) -> Str {
  (@movements.get(at) else panic("every position came from this plan")).name
}

// Rivals are movements that conflict.
pub fn Plan.are_rivals(self, a: Size, b: Size) -> Bool {
  require a < @size() and b < @size()

  a != b and not @together[min(a, b)][max(a, b)]
}
