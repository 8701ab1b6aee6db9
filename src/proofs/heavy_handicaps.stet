// Why `candidates` may leave out the pebbles that nobody can lift.
part of handicap

// With one more of them, or one fewer, a setup ends as it did without its head start.
proof fn heavy_handicap_changes_nothing(setup: Setup, handicap: Handicap, changed: Setup) {
  require handicap is :without_pebble(pebble) | :extra_pebble(pebble)
    and not setup.rules.is_liftable(pebble)
  require is_applied(setup, handicap, changed)
  claim long_lead(changed) == worth_to(:long, setup.start())

  // Either way, one of the two setups is the other with one more heavy pebble.
  if handicap is :extra_pebble(pebble) { heavy_pebbles_change_nothing(setup, changed, [pebble]) }
  if handicap is :without_pebble(pebble) { heavy_pebbles_change_nothing(changed, setup, [pebble]) }
}
