// A list that stays quick to edit in the middle when it has millions of items. They're kept in
// blocks, so an edit only moves the items of one.

const max_block_size = 512

pub type BlockList<T: Copy + Owned> {
  blocks: List<List<T>> = [[]],
  // The rank at which each block begins, and then the size.
  bounds: List<Int> = [0, 0],
  pub readonly items: ProofOnly<List<T>> = proof_only([]),
}
  claim are_blocks(@blocks, @bounds, @items)

pub fn BlockList.new() -> BlockList<T> {
  claim result.items.size == 0

  BlockList {}
}

pub fn BlockList.size(self) -> Int {
  claim result == @items.size

  @bounds[@blocks.size]
}

pub fn BlockList.at(self, rank: Int) -> T {
  proved require 0 <= rank < @items.size
  claim identical(result, @items[rank])

  block = @block_of(rank)
  @blocks[block][rank - @bounds[block]]
}

pub fn BlockList.insert(edit self, rank: Int, take item: T) {
  proved require 0 <= rank <= @items.size < Int.max_value()
  claim identical(@items, (old @items)[..rank] + [item] + (old @items)[rank..])

  block = @block_of(rank)
  @items = proof_only(@items[..rank] + [item] + @items[rank..])
  @blocks[block].insert(rank - @bounds[block], item)
  shift(edit @bounds[block + 1..], 1)
  @split_if_large(block)
}

pub fn BlockList.remove(edit self, rank: Int) {
  proved require 0 <= rank < @items.size
  claim identical(@items, (old @items)[..rank] + (old @items)[rank + 1..])

  block = @block_of(rank)
  @items = proof_only(@items[..rank] + @items[rank + 1..])
  @blocks[block].remove(rank - @bounds[block])
  shift(edit @bounds[block + 1..], -1)
  if @blocks.size > 1 and @blocks[block].size < max_block_size / 4 {
    first = min(block, @blocks.size - 2)
    @join_with_next(first)
    @split_if_large(first)
  }
}

pub fn BlockList.shrink_to_fit(edit self) {
  claim identical(@items, old @items)

  @blocks.shrink_to_fit()
  @bounds.shrink_to_fit()
}

// The rank after the last belongs to the last block.
fn BlockList.block_of(self, rank: Int) -> Size {
  proved require 0 <= rank <= @items.size
  claim result < @blocks.size and @bounds[result] <= rank <= @bounds[result + 1]
  claim rank == @items.size or rank < @bounds[result + 1]

  @bounds[1..@blocks.size].partition_point(start => start <= rank)
}

simd fn shift(edit bounds: [Int], change: Int) {
  proved require every bound in bounds { 0 <= bound + change <= Int.max_value() }
  claim every at, bound in bounds { bound == (old bounds)[at] + change }

  for edit bound in bounds { bound += change }
}

fn BlockList.split_if_large(edit self, block: Size) {
  proved require block < @blocks.size
  claim identical(@items, old @items)

  if @blocks[block].size <= max_block_size { return }

  half = @blocks[block].size / 2
  rest = @blocks[block].split_off(half)
  @blocks.insert(block + 1, rest)
  @bounds.insert(block + 1, @bounds[block] + half)
}

fn BlockList.join_with_next(edit self, block: Size) {
  proved require block + 1 < @blocks.size
  claim identical(@items, old @items) and @blocks.size == old @blocks.size - 1

  next = @blocks.remove(block + 1)
  @blocks[block].append(next)
  @bounds.remove(block + 1)
}

spec fn are_blocks<T: Exact>(blocks: [List<T>], bounds: [Int], items: [T]) -> Bool {
  bounds.size == blocks.size + 1 > 1
    and bounds[0] == 0
    and bounds[blocks.size] == items.size
    and (every j in 0..bounds.size {
      every i in 0..j { bounds[i] <= bounds[j] }
    })
    and every at, block in blocks {
      bounds[at + 1] == bounds[at] + block.size
        and 0 <= bounds[at] <= bounds[at + 1] <= items.size
        and every k, item in block { identical(item, items[bounds[at] + k]) }
    }
}
