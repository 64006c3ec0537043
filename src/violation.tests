import ./model { SmallPolicy, World }

test "the violations agree with a plain model" (world: World, small: SmallPolicy) {
  (filter, policy) = (world.filter(), small.policy(world))
  found = find(filter, policy).map(it => (copy it.routine, it.call(), it.waiver is not none))
  expect found == small.violations(world).map(it => (it.routine, it.call, it.is_waived))
}
