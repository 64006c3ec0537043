// A slow, plain model of what a filter does with each call.
import ./call_table { Architecture, Call, CallNumber, Routine }
import ./filter { Action, Filter, Rule }
import ./policy { Policy, Waiver }

const bit = 0x4000_0000

// The model's world is small, so that rules and routines often overlap. The table declares x86 and
// arm, and never mips.
type SmallToken = x86 | arm | mips
pub type SmallRoutine = open | kill | fork
type SmallNumber = Int where 0 <= it <= 5
data End { number: SmallNumber, has_bit: Bool }
data SmallRule { token: SmallToken, ends: (End, End), action: Action }
type SmallTable = List<SmallRoutine?> where it.size <= 6

pub data World {
  default: Action,
  rules: List<SmallRule>,
  x86: SmallTable,
  arm: SmallTable,
  lists_highest_first: Bool,
}

fn SmallRule.range(self) -> (Int, Int) {
  one = @ends.0.number + if @ends.0.has_bit { bit } else { 0 }
  other = @ends.1.number + if @ends.1.has_bit { bit } else { 0 }
  (min(one, other), max(one, other))
}

fn World.architecture(self, routines: SmallTable, alternate_abi: Bool) -> Architecture {
  var listed = Map<CallNumber, Routine>()
  for number, routine in routines {
    if routine is some(known) { listed[number] = known.name }
  }

  if @lists_highest_first { listed = Map.of_pairs(listed.into_list().reversed()) }
  Architecture { alternate_abi, routines: listed }
}

pub fn World.filter(self) -> Filter {
  Filter {
    default: @default,
    rules: @rules.map(it => {
      Rule { token: it.token.name, from: it.range().0, to: it.range().1, action: it.action }
    }),
    table: Map.of_pairs([("x86", @architecture(@x86, true)), ("arm", @architecture(@arm, false))]),
  }
}

pub data Tried { call: Call, routine: SmallRoutine?, action: Action }

// The scan as SPEC.md words it, calling none of the real code.
pub fn World.try_all(self) -> List<Tried> {
  World { default, rules, x86, arm, .. } = self
  highest = max(
    x86.find_last_where(it => it is not none) else 0,
    arm.find_last_where(it => it is not none) else 0,
  )

  var tried = List<Tried>()
  for token in [SmallToken.x86, SmallToken.arm] {
    routines = if token is :x86 { x86 } else { arm }
    for offset in [0, bit] {
      for number in 0..=highest {
        raw = number + offset
        first = rules.first_where(it => it.token == token and it.range().0 <= raw <= it.range().1)
        is_routed = number < routines.size and (offset == 0 or token is :x86)
        tried.push(Tried {
          call: Call { token: token.name, number: raw },
          routine: if is_routed { routines[number] } else { none },
          action: first?.action else default,
        })
      }
    }
  }

  tried
}

// `waive` picks among the calls that reach a blocked routine, so that the policy fits its table.
pub data SmallPolicy { block: (SmallRoutine, SmallRoutine), waive: List<u8> }

pub data SmallViolation { routine: Routine, call: Call, is_waived: Bool }

fn SmallPolicy.blocked_calls(self, world: World) -> List<Tried> {
  world.try_all().filter(it => it.routine == @block.0 or it.routine == @block.1)
}

pub fn SmallPolicy.waived_calls(self, world: World) -> List<Tried> {
  blocked = @blocked_calls(world)
  if blocked.is_empty() { return [] }
  Set.of(@waive.map(pick => pick % blocked.size)).map(index => blocked[index])
}

pub fn SmallPolicy.policy(self, world: World) -> Policy {
  Policy {
    block: Set<Routine>.of([@block.0.name, @block.1.name]),
    waive: @waived_calls(world).map(it => {
      Waiver { token: it.call.token, number: it.call.number, reason: "needed" }
    }),
  }
}

// A violation is an allowed call that reaches a routine in `block`.
pub fn SmallPolicy.violations(self, world: World) -> List<SmallViolation> {
  waived = @waived_calls(world)
  @blocked_calls(world).filter(it => it.action is :allow).map(it => SmallViolation {
    routine: it.routine?.name else panic("it's blocked"),
    call: it.call,
    is_waived: waived.has(it),
  })
}
