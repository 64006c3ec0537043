// The table that says which kernel routine each call reaches.
import json { Json }

pub const alternate_abi_bit = 1 << 30

// This leaves room for ARM's private calls, which begin at 0xf0000.
pub const highest_call_number = (1 << 20) - 1

pub type Token = Text where 1 <= it.size <= 64
pub type Routine = Text where 1 <= it.size <= 64

// A number as a table lists it, which is without the alternate-ABI bit.
pub type CallNumber = Int where 0 <= it <= highest_call_number

// A number as a process sends it and a filter sees it, with all 32 of its bits.
pub type RawNumber = Int where 0 <= it <= 0xffff_ffff

// One way of asking the kernel for a routine, which the spec calls an encoding.
pub data Call { token: Token, number: RawNumber }

// `alternate_abi` has no default, since leaving it out by mistake would hide gaps.
pub data Architecture { alternate_abi: Bool, routines: Map<CallNumber, Routine> }
  where routines.size <= 2048

pub Architecture is Json

// A token is declared by being one of these keys.
pub type CallTable = Map<Token, Architecture> where 1 <= it.size <= 32

// Returns the routine that `number` reaches on this architecture, if any.
pub fn Architecture.routine_at(self, number: RawNumber) -> read Routine? {
  claim every listed, routine in @routines {
    (if number == listed { result == some(routine) })
      and (if number == listed + 0x4000_0000 and @alternate_abi { result == some(routine) })
  }

  claim if result is not none {
    any listed, _ in @routines {
      number == listed or (number == listed + 0x4000_0000 and @alternate_abi)
    }
  }

  has_bit = @alternate_abi and number >= alternate_abi_bit
  listed = try CallNumber.of(if has_bit { number - alternate_abi_bit } else { number })
  @routines.get(listed)
}

// Returns every number that reaches a routine on this architecture, from the lowest up.
pub fn Architecture.numbers(self) -> List<RawNumber> {
  claim every number: RawNumber { result.has(number) == (@routine_at(number) is not none) }
  claim every later in 0..result.size {
    every earlier in 0..later { result[earlier] < result[later] }
  }

  listed = @routines.keys().sorted()
  plain = listed.map(number => RawNumber(number))
  if not @alternate_abi { return plain }
  plain + listed.map(number => RawNumber(number + alternate_abi_bit))
}

pub fn routine_of(table: CallTable, call: Call) -> Routine? {
  claim match table.get(call.token) {
    some(architecture) => result == architecture.routine_at(call.number)
    none => result is none
  }

  (try table.get(call.token)).routine_at(call.number)
}

// Returns the highest number that the table lists for any token, or 0 if it lists none.
pub fn max_number(table: CallTable) -> CallNumber {
  claim every _, architecture in table {
    every number, _ in architecture.routines { number <= result }
  }

  claim result == 0 or any _, architecture in table { architecture.routines.has(result) }

  var highest: CallNumber = 0
  for _, architecture in table {
    for number, _ in architecture.routines { highest = max(highest, number) }
  }

  highest
}
