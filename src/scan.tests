import ./model { World }
import ./samples { rule_json, sample_filter }

const bit = 0x4000_0000

fn GapList.unpacked(self) -> List<Gap> { List.filled_by(@size(), index => @at(index)) }

fn ways_around(filter: Filter) -> List<(Text, Text, Int)> {
  scan(filter).gaps.unpacked().map(gap => (gap.routine, gap.allowed.token, gap.allowed.number))
}

test "a denied routine is found behind the alternate-ABI bit and behind another token" {
  filter = sample_filter("allow", [rule_json("x86_64", 59, 59, "deny")])
  expect ways_around(filter) == [("execve", "x86_64", bit + 59), ("execve", "i386", 11)]
  expect scan(filter).counts == Counts { allowed: 407, denied: 1, trapped: 0 }
}

test "a filter that denies every way to a routine has no gaps" {
  filter = sample_filter("allow", [
    rule_json("x86_64", 59, 59, "deny"),
    rule_json("x86_64", bit + 59, bit + 59, "deny"),
    rule_json("i386", 11, 11, "deny"),
  ])

  expect ways_around(filter) == []
}

test "the default can be what denies a routine, at either end of the table" {
  filter = sample_filter("deny", [rule_json("x86_64", bit, bit + 101, "allow")])
  expect ways_around(filter)
    == [("read", "x86_64", bit), ("execve", "x86_64", bit + 59), ("ptrace", "x86_64", bit + 101)]
}

test "a trapped call is neither denied nor allowed" {
  expect ways_around(sample_filter("allow", [rule_json("x86_64", 59, 59, "trap")])) == []
  expect ways_around(sample_filter("trap", [rule_json("x86_64", 59, 59, "deny")])) == []
}

test "a call that reaches no routine is never part of a gap" {
  expect ways_around(sample_filter("allow", [rule_json("i386", bit, bit + 101, "deny")])) == []
  expect ways_around(sample_filter("deny", [rule_json(each("i386", "arm"), 59, 59, "allow")])) == []
}

test "two numbers of one token can reach the same routine" {
  table = `{"arm": {"alternate_abi": false, "routines": [[983042, "open"], [5, "open"]]}}`
  filter = sample_filter("allow", [rule_json("arm", 5, 5, "deny")], table)
  expect ways_around(filter) == [("open", "arm", 983_042)]
}

test "a table with no routines has no gaps" {
  filter = sample_filter("allow", [], `{"arm": {"alternate_abi": true, "routines": []}}`)
  expect scan(filter) == Report { max_number: 0, counts: Counts { allowed: 2 }, gaps: GapList([]) }
}

test "a scan agrees with a plain model" (world: World) {
  report = scan(world.filter())
  tried = world.try_all()
  var expected = List<(Call, Call)>()
  for allowed in tried {
    if allowed.action is not :allow or allowed.routine is none { continue }
    denied = tried.first_where(it => it.action is :deny and it.routine == allowed.routine)
    if denied is some(first) { expected.push((allowed.call, first.call)) }
  }

  expect report.gaps.unpacked().map(gap => (gap.allowed, gap.denied)) == expected
  expect report.counts == Counts {
    allowed: tried.count(it => it.action is :allow),
    denied: tried.count(it => it.action is :deny),
    trapped: tried.count(it => it.action is :trap),
  }
}

test "a report that was stored before gaps were packed still has them all" {
  report = scan(sample_filter("allow", [rule_json("x86_64", 0, 59, "deny")]))
  gaps = report.gaps.unpacked()
  upgraded = Report.upgrade(ReportV1 { max_number: 101, counts: report.counts, gaps })
  expect gaps.size == 4 and upgraded == report
}
