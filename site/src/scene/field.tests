test "rocks that lie against the ring, or among other rocks, are all drawn, and leave the ring alone" {
  ring = Ring.round(1)
  bare = Field(ring, Frozen.of(Set.of(ring.points())))
  rocky = Field(ring, Frozen.of(Set.of(ring.points()[40..])))
  expect bare.inner_rocks.is_empty() and bare.edge_rocks.size == 10 + 2 * 6 + 9
  expect rocky.inner_rocks.map(rock => rock.place) == ring.points()[..40].map(it => place_of(it))
  expect rocky.edge_rocks == bare.edge_rocks and rocky.bounds == bare.bounds
}
