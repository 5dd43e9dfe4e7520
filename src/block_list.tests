import random

fn BlockList.list(self) -> List<T> { List.filled_by(@size(), rank => @at(rank)) }

type Place = front | back | anywhere

fn Place.pick(self, edit rng: random.Rng, count: Int) -> Int {
  match self {
    :front => 0
    :back => count - 1
    :anywhere => rng.below(count)
  }
}

test "it agrees with a plain list as its blocks split and join" {
  (inserted, removed) = (each(Place.all), each(Place.all))
  var rng = random.new(3), blocked = BlockList<Int>.new(), plain = List<Int>()
  for item in 0..3 * max_block_size {
    rank = inserted.pick(edit rng, plain.size + 1)
    blocked.insert(rank, item)
    plain.insert(rank, item)
  }

  expect blocked.list() == plain and blocked.blocks.all(block => block.size <= max_block_size)

  while plain.size > 0 {
    rank = removed.pick(edit rng, plain.size)
    blocked.remove(rank)
    plain.remove(rank)
    if plain.size % 100 == 0 { expect blocked.list() == plain }
    expect blocked.blocks.size <= 1 + plain.size / (max_block_size / 4)
  }
}
