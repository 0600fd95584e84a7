fn Field.add(self, a: Int, b: Int) -> Int { add_multiple(a, b, 1, @prime) }

test "only the powers of primes are orders" {
  orders = List.filled_by(31, i => i + 2).filter(order => prime_of(order) is not none)
  expect orders == [2, 3, 4, 5, 7, 8, 9, 11, 13, 16, 17, 19, 23, 25, 27, 29, 31, 32]
}

test "the laws of a field hold" {
  order = each(2, 3, 4, 5, 7, 8, 9, 16, 25, 27)
  field = Field.new(order)
  elements = List.filled_by(order, element => Int(element))
  for a in elements {
    expect field.add(a, 0) == a and field.multiply(a, 1) == a
    expect elements.map(b => field.add(a, b)).sorted() == elements
    var sums = List.filled(order, u32(0))
    field.list_sums(a, edit sums)
    expect sums == elements.map(b => u32(field.add(a, b)))
    expect a == 0 or elements.map(b => field.multiply(a, b)).sorted() == elements
    for b in elements {
      for c in elements {
        expect field.add(field.add(a, b), c) == field.add(a, field.add(c, b))
        expect field.multiply(a, field.add(b, c))
          == field.add(field.multiply(b, a), field.multiply(c, a))
      }
    }
  }
}
