// The laws in proved.stet, tried on whole cases with real calendars.

import ./worlds { Act, Ticks, World }

test "a breach survives whatever happens next" (world: World, next: List<(Ticks, Act)>) {
  before = world.policy().assess(world.case(), world.now())

  // The act that marks the first report does nothing.
  later = World { ..world, acts: world.acts + [(world.last_wait, Act.extend(0))] + next }
  after = later.policy().assess(later.case(), later.now())
  expect after.breaches.first_items(before.breaches.size) == before.breaches

  // Looking back from the longer history gives the same breaches too.
  expect later.policy().assess(later.case(), world.now()).breaches == before.breaches
}
