// The design that puts each batch in just one pool. With runs of 1, no group can hide a batch.
import ../words { Words }

pub fn lay_out(batches: Size, run_size: Int) -> Words {
  require run_size >= 1

  Words.of_weight(List.filled_by(batches, batch => u32(batch / run_size)), 1)
}

expect lay_out(3, 2) == Words.of_weight([0, 0, 1], 1)
