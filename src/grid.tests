import random
import ./compass { Direction, Octagon }

fn random_region(edit rng: random.Rng) -> Octagon {
  (along, across) = (rng.between(-900, 900), rng.between(-900, 900))
  Octagon.rectangle(
    Direction.all[rng.below(8)],
    (along, along + rng.below(900)),
    (across, across + rng.below(200)),
  )
}

test "a grid finds every region that overlaps another, inside it or outside" (seed: Int, most: u8) {
  var rng = random.new(seed), grid = Grid([500; 8], Int(most) + 1)
  regions = List.filled_by(20, _ => random_region(edit rng))
  for id, region in regions { grid.add(id, region.reaches) }
  for one in regions {
    var visited = List<Int>()
    grid.each_near(one.reaches, near => visited.push(near))
    for id, other in regions {
      expect not one.overlaps(other) or visited.has(id)
      expect not one.overlaps(other) or grid.any_near(one.reaches, near => near == id)
    }
  }
}
