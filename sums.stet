// A list of counts that can be searched by its running total. A search, or a change to one count,
// takes logarithmic time. Inserting or removing one takes time for those after it, as in a List.

part proofs/sums

const block_size = 16

// The total of each full block of counts is kept in a shorter list of the same kind.
pub type Sums { pub readonly counts: List<Int> = [], blocks: Box<Sums>? = none }
  claim are_totals(totals_in(@blocks), @counts)

pub fn Sums.new() -> Sums { Sums {} }

// Passes the first counts, as far as they add up to no more than limit. Returns how many it passed,
// and their total.
pub fn Sums.leap(self, limit: Int) -> (Int, Int) {
  claim 0 <= result.0 <= @counts.size and result.1 == @counts[..result.0].sum()
  claim result.0 == 0 or result.1 <= limit
  claim result.0 == @counts.size or result.1 + @counts[result.0] > limit

  (block_count, passed) = if @blocks is some(blocks) { blocks.leap(limit) } else { (0, 0) }
  proof blocks_add_up(totals_in(@blocks), @counts, block_count)
  var total = passed
  for index in block_count * block_size..@counts.size {
    if total + @counts[index] > limit { return (index, total) }
    total += @counts[index]
  }

  (@counts.size, total)
}

pub fn Sums.add(edit self, index: Size, amount: Int) {
  claim @counts == (old @counts).with_item_at(index, (old @counts)[index] + amount)

  @counts[index] += amount
  if edit @blocks is some(blocks) and index / block_size < blocks.counts.size {
    blocks.add(index / block_size, amount)
  }
}

// allow(deep-input): each level has only one count for a block of the last.
pub fn Sums.push(edit self, count: Int) {
  decreases (@counts.size + 1, 1)
  claim terminates
  claim @counts == old @counts + [count]

  @counts.push(count)
  if @counts.size % block_size == 0 { add_up(edit @blocks, @counts, @counts.size - 1) }
}

pub fn Sums.insert(edit self, index: Size, count: Int) {
  @counts.insert(index, count)
  add_up(edit @blocks, @counts, index)
}

pub fn Sums.remove(edit self, index: Size) {
  @counts.remove(index)
  add_up(edit @blocks, @counts, index)
}

fn Sums.truncate(edit self, size: Size) {
  claim @counts == (old @counts).first_items(size)

  @counts.truncate(size)
  if edit @blocks is some(blocks) { blocks.truncate(size / block_size) }
}

// Brings the blocks' totals up to date, once the counts from an index on have changed.
fn add_up(edit blocks: Box<Sums>?, counts: [Int], start: Size) {
  decreases (counts.size, 0)

  if blocks is none and counts.size >= block_size { blocks = Box.of(Sums {}) }
  edit totals = blocks else return
  totals.truncate(start / block_size)
  for block in totals.counts.size..counts.size / block_size {
    totals.push(counts[block * block_size..(block + 1) * block_size].sum())
  }
}

spec fn totals_in(blocks: Box<Sums>?) -> [Int] {
  if blocks is some(totals) { totals.counts } else { [] }
}

spec fn are_totals(totals: [Int], counts: [Int]) -> Bool {
  totals.size == counts.size / block_size and every block, total in totals {
    total == counts[block * block_size..(block + 1) * block_size].sum()
  }
}
