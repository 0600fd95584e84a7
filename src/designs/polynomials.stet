// Kautz and Singleton's design, for any number of positives. Each batch is a polynomial with k
// coefficients over a field. The pools come in layers, one for each of some points, and a batch
// goes into the pool for its value at that point. Two polynomials agree at no more than k - 1
// points, so with d(k - 1) + 1 layers, d batches can't cover all of another's pools.
import ./field { Field }
import ./layout { Layout }

data Shape {
  order: Int,  // The field's size, which is also the number of pools in a layer.
  points: Int,
  // The leading coefficient can serve as one more point. It stays the same for this many batches in
  // a row, so its layer has fuller pools, and often fewer of them.
  leading_run: Int?,
  pooled: Int,  // Any batches after these are tested alone.
}

// Returns the smallest such layout, if it has fewer pools than `to_beat`.
pub fn design(batches: Size, dilution: Int, positives: Int, to_beat: Size) -> Layout? {
  require positives >= 2, 1 <= dilution <= batches

  var best: Shape? = none, fewest = Int(to_beat), order = positives
  while order <= fewest / positives {
    if field.prime_of(order) is not none {
      for shape in shapes(order, batches, dilution, positives) {
        pool_count = shape.shared_pool_count() + batches - shape.pooled
        if pool_count < fewest { (best, fewest) = (shape, pool_count) }
      }
    }

    order += 1
  }

  best.map(shape => shape.lay_out(batches))
}

fn shapes(order: Int, batches: Size, dilution: Int, positives: Int) -> List<Shape> {
  // Each time around, the polynomials get another coefficient. `run` is order^(k - 1).
  var found = List<Shape>(), run = order, layers = positives + 1
  while run < batches and layers <= order + 1 {
    if run <= dilution {
      pooled = min(batches, run * order)
      found.push(Shape { order, points: layers - 1, leading_run: run, pooled })
    } else if layers <= order {
      pooled = min(batches, dilution * order)
      found.push(Shape { order, points: layers, leading_run: none, pooled })
    }

    run *= order
    layers += positives
  }

  found
}

fn Shape.shared_pool_count(self) -> Int {
  @points * @order + if @leading_run is some(run) { @pooled.ceil_div(run) } else { 0 }
}

fn Shape.lay_out(self, batches: Size) -> Layout {
  arithmetic = Field.new(@order)
  var pools_by_batch = List<List<Size>>(), pool_count = @shared_pool_count()
  for batch in 0..@pooled {
    var pools: List<Size> = List.filled_by(@points, point => {
      point * @order + value_at(point, batch, @order, arithmetic)
    })

    if @leading_run is some(run) { pools.push(@points * @order + batch / run) }
    pools_by_batch.push(pools)
  }

  for _ in @pooled..batches {
    pools_by_batch.push([pool_count])
    pool_count += 1
  }

  Layout { pool_count, pools_by_batch }
}

// The coefficients are the digits of the batch's number. The constant is the lowest, so each
// `order` batches in a row go into different pools of a layer, and the pools fill evenly.
fn value_at(point: Int, batch: Size, order: Int, arithmetic: Field) -> Int {
  if batch == 0 { return 0 }
  higher = value_at(point, batch / order, order, arithmetic)
  arithmetic.add(arithmetic.multiply(higher, point), batch % order)
}
