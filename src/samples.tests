// The intersections that the other tests share.
import json
import ./plan { Plan, PlanFile }
import ./signal { Light }

pub const north = 0
pub const south = 1
pub const east = 2
pub const west = 3
pub const walk = 4

pub const crossroads_json = """
  \{
    "vehicles": [
      \{"name":"north", "min_green":4, "extension":2, "max_green":10, "yellow":3, "clearance":2},
      \{"name":"south", "min_green":4, "extension":2, "max_green":10, "yellow":3, "clearance":2},
      \{"name":"east", "min_green":3, "extension":2, "max_green":6, "yellow":2, "clearance":1},
      \{"name":"west", "min_green":3, "extension":2, "max_green":6, "yellow":2, "clearance":1}
    ],
    "crossings": [\{"name":"walk", "walk":4, "dont_walk":3, "clearance":1}],
    "together": [["north", "south"], ["east", "west", "walk"]],
    "emergency_hold": 12
  }
  """

pub const two_rivals_json = """
  \{
    "vehicles": [
      \{"name":"a", "min_green":3, "extension":2, "max_green":6, "yellow":3, "clearance":2},
      \{"name":"b", "min_green":3, "extension":2, "max_green":6, "yellow":3, "clearance":2}
    ],
    "together": [],
    "emergency_hold": 5,
    "emergency_max": 12
  }
  """

pub const main_street_json = """
  \{
    "vehicles": [
      \{"name":"a", "min_green":3, "extension":2, "max_green":20, "yellow":3, "clearance":2},
      \{"name":"b", "min_green":3, "extension":2, "max_green":20, "yellow":3, "clearance":2},
      \{"name":"c", "min_green":3, "extension":2, "max_green":20, "yellow":3, "clearance":2},
      \{"name":"d", "min_green":3, "extension":2, "max_green":20, "yellow":3, "clearance":2}
    ],
    "crossings": [\{"name":"x", "walk":4, "dont_walk":4, "clearance":2}],
    "together": [["a", "b"], ["c", "d"]],
    "emergency_hold": 5
  }
  """

pub const example_json: [u8] = embed "../plans/crossroads.json"

pub fn read_plan(text: Str) -> Plan { Plan(json.decode_strict<PlanFile>(text)) }

pub fn crossroads() -> Plan {
  read_plan(crossroads_json) catch e { panic("{e}") }
}

// The tests draw a movement's lights as a row, with one of these for each tick.
pub table letter(light: Light) -> u8 {
  :green        => 'G'
  :yellow       => 'y'
  :clearance    => 'c'
  :red          => '.'
  :flashing_red => '*'
}
