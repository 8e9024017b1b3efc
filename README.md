# subsample
Draws the largest random subset of a pool that has a reference group's mix of traits.
