// The routines that a team wants out of reach, and the calls to them that it accepts anyway.
import error
import json { Json }
import ./call_table { Call, CallTable, RawNumber, Routine, Token, routine_of }

pub type WaiverReason = Text where 1 <= it.size <= 100

// The number includes the alternate-ABI bit, so a waiver covers just one encoding.
pub data Waiver { token: Token, number: RawNumber, reason: WaiverReason }

pub type BlockedRoutines = Set<Routine> where 1 <= it.size <= 2048
pub type Waivers = List<Waiver> where it.size <= 2048

pub data Policy { block: BlockedRoutines, waive: Waivers }
pub Policy is Json

pub fn Waiver.call(self) -> Call { Call { token: @token, number: @number } }

spec fn is_listed(routine: Routine, table: CallTable) -> Bool {
  any _, architecture in table {
    any _, listed in architecture.routines { listed == routine }
  }
}

// Refuses a policy that doesn't fit the table that it came with, so that a misspelling can't pass.
pub fn Policy.check_against(self, table: CallTable) {
  claim succeeds
    == ((every routine in @block { is_listed(routine, table) })
      and (every waiver in @waive {
        routine_of(table, waiver.call()) is some(routine) and @block.has(routine)
      })
      and @waive.all_distinct(waiver => waiver.call()))

  unlisted = unlisted_among(@block, table)
  for index, routine in @block.keys() {
    if unlisted.has(routine) { fail invalid("policy.block[{index}]", "isn't in the table") }
  }

  var waived = Set<Call>()
  for index, waiver in @waive {
    invariant every done in @waive[..index] { waived.has(done.call()) }
    invariant every call in waived {
      any done in @waive[..index] { done.call() == call }
    }

    if not (routine_of(table, waiver.call()) is some(routine) and @block.has(routine)) {
      fail invalid("policy.waive[{index}]", "doesn't reach a routine in block")
    }

    if not waived.add(waiver.call()) { fail invalid("policy.waive[{index}]", "appears twice") }
  }
}

fn unlisted_among(routines: Set<Routine>, table: CallTable) -> Set<Routine> {
  claim every routine in routines { result.has(routine) == not is_listed(routine, table) }

  var unlisted = copy routines
  for _, architecture in table {
    invariant every routine in routines { unlisted.has(routine) or is_listed(routine, table) }
    invariant every token, done in table {
      _rest.has(token) or every _, routine in done.routines { not unlisted.has(routine) }
    }

    spec before = unlisted
    for _, routine in architecture.routines {
      invariant every name in unlisted { before.has(name) }
      invariant every number, done in architecture.routines {
        _rest.has(number) or not unlisted.has(done)
      }

      unlisted.swap_remove(routine)
    }
  }

  unlisted
}

fn invalid(field: Str, reason: error.Sentence) -> error.Error {
  error.with_field(error.bad_request(reason), field)
}
