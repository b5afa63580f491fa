import random
import ./samples

test "imagining adapters leaves the shelves as recording them would" (seed: u64) {
  var rng = random.new(seed)
  parts = samples.random_parts(edit rng, computers: 2, screens: 2, adapters: 12)
  gift = Part { ..samples.random_parts(edit rng, 0, 0, adapters: 1)[0], id: imagined_id }
  count = 1 + rng.below(3)

  var bin = Bin.of(parts)
  design = Design { kind: :adapter, ends: gift.ends, needs_power: gift.needs_power }
  bin.imagine(design, gift.resolution, count)
  expect bin == Bin.of(parts + List.filled(count, gift))
}
