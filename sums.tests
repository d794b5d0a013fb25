// Each u16 picks an index, and each u8 a count.
type Step = push(u8) | insert(u16, u8) | remove(u16) | set(u16, u8)
type Steps = List<Step> where it.size <= 40

fn plain_leap(counts: [Int], limit: Int) -> (Int, Int) {
  var size = 0, total = 0
  while counts.get(size) is some(count) and total + count <= limit {
    size += 1
    total += count
  }

  (size, total)
}

// The sizes are around those where a block, or a block of blocks, fills up.
test "sums are searched as a plain list is, after any changes" (steps: Steps, limits: [u16; 4]) {
  var sums = Sums {}, counts = List<Int>()
  for at in 0..each(0, block_size, block_size * block_size) {
    sums.push(at % 3)
    counts.push(at % 3)
  }

  for step in steps {
    match step {
      :push(count) => {
        sums.push(count % 3)
        counts.push(count % 3)
      }
      :insert(pick, count) => {
        index = Int(pick) % (counts.size + 1)
        sums.insert(index, count % 3)
        counts.insert(index, count % 3)
      }
      _ if counts.is_empty() => {}
      :remove(pick) => {
        index = Int(pick) % counts.size
        sums.remove(index)
        counts.remove(index)
      }
      :set(pick, count) => {
        index = Int(pick) % counts.size
        sums.add(index, Int(count % 3) - counts[index])
        counts[index] = count % 3
      }
    }

    expect sums.counts == counts
    expect sums.leap(Int.max_value()) == (counts.size, counts.sum())
    for pick in limits {
      limit = Int(pick) % (counts.sum() + 2) - 1
      expect sums.leap(limit) == plain_leap(counts, limit)
    }
  }
}
