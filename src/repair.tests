import ./model { SmallPolicy, World }

fn has_neighbor(calls: [Call], call: Call, offset: Int) -> Bool {
  calls.any(it => it.token == call.token and it.number == call.number + offset)
}

test "a repair has a rule for each longest run in a plain model" (
  world: World,
  small: SmallPolicy,
  stop: Stop,
) {
  unwaived = small.violations(world).filter(it => not it.is_waived).map(it => it.call)
  firsts = unwaived.filter(call => not has_neighbor(unwaived, call, -1))
  lasts = unwaived.filter(call => not has_neighbor(unwaived, call, 1))
  added = List.filled_by(firsts.size, i => Rule {
    token: firsts[i].token,
    from: firsts[i].number,
    to: lasts[i].number,
    action: if stop is :deny { :deny } else { :trap },
  })

  filter = world.filter()
  expect repaired(filter, small.policy(world), stop)
    == Filter { ..filter, rules: added + filter.rules }
}
