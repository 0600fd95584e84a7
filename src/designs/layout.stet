// What a design proposes. Nothing is trusted until the planner has checked it.
pub data Layout { pool_count: Size, pools_by_batch: List<List<Size>> }

// Puts each batch in just one pool. With a size of 1, no group can hide a batch.
pub fn in_runs(batches: Size, run_size: Int) -> Layout {
  require run_size >= 1

  Layout {
    pool_count: batches.ceil_div(run_size),
    pools_by_batch: List.filled_by(batches, batch => [batch / run_size]),
  }
}

expect in_runs(3, 2) == Layout { pool_count: 2, pools_by_batch: [[0], [0], [1]] }
