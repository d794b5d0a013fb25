part of sums

proof fn blocks_add_up(totals: [Int], counts: [Int], block_count: Int) {
  require are_totals(totals, counts), 0 <= block_count <= totals.size
  claim totals[..block_count].sum() == counts[..block_count * block_size].sum()

  if block_count > 0 { blocks_add_up(totals, counts, block_count - 1) }
}
