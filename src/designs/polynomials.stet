// Kautz and Singleton's design, for any number of positives. Each batch is a polynomial with k
// coefficients over a field. The pools come in layers, one for each of some points, and a batch
// goes into the pool for its value at that point. Two polynomials agree at no more than k - 1
// points, so with d(k - 1) + 1 layers, d batches can't cover all of another's pools.
import ../words { Words }
import ./field { Field }

pub data Shape {
  order: Int,  // The field's size, which is also the number of pools in a layer.
  points: Int,
  // The leading coefficient can serve as one more point. It stays the same for this many batches in
  // a row, so its layer has fuller pools, and often fewer of them.
  leading_run: Int?,
  pooled: Int,  // Any batches after these are tested alone.
}

// Returns the shape of the smallest such layout, if it has fewer pools than `to_beat`.
pub fn design(batches: Size, dilution: Int, positives: Int, to_beat: Size) -> Shape? {
  require positives >= 2, 1 <= dilution <= batches

  var best: Shape? = none, fewest = Int(to_beat), order = positives
  while order <= fewest / positives {
    if field.prime_of(order) is not none {
      for shape in shapes(order, batches, dilution, positives) {
        pool_count = shape.pool_count(batches)
        if pool_count < fewest { (best, fewest) = (shape, pool_count) }
      }
    }

    order += 1
  }

  best
}

fn shapes(order: Int, batches: Size, dilution: Int, positives: Int) -> List<Shape> {
  // Each time around, the polynomials get another coefficient. `run` is order^(k - 1).
  var found = List<Shape>(), run = order, layers = positives + 1
  while run < batches and layers <= order + 1 {
    if run <= dilution {
      pooled = min(batches, run * order)
      found.push(Shape { order, points: layers - 1, leading_run: run, pooled })
    } else if layers <= order {
      pooled = min(batches, dilution * order)
      found.push(Shape { order, points: layers, leading_run: none, pooled })
    }

    run *= order
    layers += positives
  }

  found
}

fn Shape.shared_pool_count(self) -> Int {
  @points * @order + if @leading_run is some(run) { @pooled.ceil_div(run) } else { 0 }
}

pub fn Shape.pool_count(self, batches: Size) -> Size { @shared_pool_count() + batches - @pooled }

// The coefficients are the digits of the batch's number. The constant is the lowest, so each
// `order` batches in a row go into different pools of a layer, and the pools fill evenly.
pub fn Shape.lay_out(self, batches: Size) -> Words {
  arithmetic = Field.new(@order)
  weight = @points + Int(@leading_run is not none)
  var bits = List.filled(@pooled * weight, u32(0)), values = List.filled(@order, u32(0))
  for first in 0..@pooled by @order {
    count = min(@order, @pooled - first)
    for point in 0..@points {
      // The higher coefficients make an earlier batch's polynomial, whose value is known by now.
      layer = u32(point * @order)
      higher = if first == 0 { 0 } else { bits[first / @order * weight + point] - layer }
      arithmetic.list_sums(arithmetic.multiply(higher, point), edit values)
      for at, value in values[..count] { bits[(first + at) * weight + point] = layer + value }
    }

    if @leading_run is some(run) {
      pool = u32(@points * @order + first / run)
      for batch in first..first + count { bits[batch * weight + @points] = pool }
    }
  }

  var words = Words.of_weight(bits, weight)
  for pool in @shared_pool_count()..@pool_count(batches) { words.add([u32(pool)]) }
  words
}
