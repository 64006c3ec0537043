// A slow, plain model of what a filter does with each call.
import ./call_table { Architecture, Call, CallNumber, Routine }
import ./filter { Action, Filter, Rule }

const bit = 0x4000_0000

// The model's world is small, so that rules and routines often overlap. The table declares x86 and
// arm, and never mips.
type SmallToken = x86 | arm | mips
pub type SmallRoutine = open | kill | fork
type SmallNumber = Int where 0 <= it <= 5
data End { number: SmallNumber, has_bit: Bool }
data SmallRule { token: SmallToken, ends: (End, End), action: Action }
type SmallTable = List<SmallRoutine?> where it.size <= 6

pub data World {
  default: Action,
  rules: List<SmallRule>,
  x86: SmallTable,
  arm: SmallTable,
  lists_highest_first: Bool,
}

fn SmallRule.range(self) -> (Int, Int) {
  one = @ends.0.number + if @ends.0.has_bit { bit } else { 0 }
  other = @ends.1.number + if @ends.1.has_bit { bit } else { 0 }
  (min(one, other), max(one, other))
}

fn World.architecture(self, routines: SmallTable, alternate_abi: Bool) -> Architecture {
  var listed = Map<CallNumber, Routine>()
  for number, routine in routines {
    if routine is some(known) { listed[number] = known.name }
  }

  if @lists_highest_first { listed = Map.of_pairs(listed.into_list().reversed()) }
  Architecture { alternate_abi, routines: listed }
}

pub fn World.filter(self) -> Filter {
  Filter {
    default: @default,
    rules: @rules.map(it => {
      Rule { token: it.token.name, from: it.range().0, to: it.range().1, action: it.action }
    }),
    table: Map.of_pairs([("x86", @architecture(@x86, true)), ("arm", @architecture(@arm, false))]),
  }
}

pub data Tried { call: Call, routine: SmallRoutine?, action: Action }

// The scan as SPEC.md words it, calling none of the real code.
pub fn World.try_all(self) -> List<Tried> {
  World { default, rules, x86, arm, .. } = self
  highest = max(
    x86.find_last_where(it => it is not none) else 0,
    arm.find_last_where(it => it is not none) else 0,
  )

  var tried = List<Tried>()
  for token in [SmallToken.x86, SmallToken.arm] {
    routines = if token is :x86 { x86 } else { arm }
    for offset in [0, bit] {
      for number in 0..=highest {
        raw = number + offset
        first = rules.first_where(it => it.token == token and it.range().0 <= raw <= it.range().1)
        is_routed = number < routines.size and (offset == 0 or token is :x86)
        tried.push(Tried {
          call: Call { token: token.name, number: raw },
          routine: if is_routed { routines[number] } else { none },
          action: first?.action else default,
        })
      }
    }
  }

  tried
}
