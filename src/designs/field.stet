// Arithmetic in the finite field of p^m elements. An element is a polynomial in x with coefficients
// modulo p, kept as the m digits of a number in base p.

pub type Field { prime: Int, powers: List<Int>, logs: List<Int> }

// Returns p if `order` is a power of the prime p. Only those orders have a field.
pub fn prime_of(order: Int) -> Int? {
  require order >= 2

  var prime = 2
  while order % prime != 0 {
    prime = if prime * prime > order { order } else { prime + 1 }
  }

  var rest = order
  while rest % prime == 0 { rest /= prime }
  if rest == 1 { prime } else { none }
}

pub fn Field.new(order: Int) -> Field {
  prime = prime_of(order) else panic("a field's order is a power of a prime")

  // Try each value for x^m, until the powers of x pass through every element but 0.
  for overflow in 1..order {
    var powers = List<Int>(), power = 1
    while powers.size < order - 1 and (power != 1 or powers.is_empty()) {
      powers.push(power)
      shifted = power * prime
      power = add_multiple(shifted % order, overflow, shifted / order, prime)
    }

    if power != 1 or powers.size != order - 1 { continue }
    var logs = List.filled(order, 0)
    for log, element in powers { logs[element] = log }
    return Field { prime, powers, logs }
  }

  panic("every finite field has a primitive polynomial")
}

// Sets `sums[b]` to a + b, for every element b. Each digit of b repeats the sums for those below
// it.
pub fn Field.list_sums(self, a: Int, edit sums: [u32]) {
  require sums.size == @logs.size

  sums[0] = 0
  var place = 1
  while place < sums.size {
    own = a / place % @prime
    for digit in reverse 0..@prime {
      high = u32((own + digit - (if own + digit >= @prime { @prime } else { 0 })) * place)
      for low in 0..place { sums[digit * place + low] = high + sums[low] }
    }

    place *= @prime
  }
}

pub fn Field.multiply(self, a: Int, b: Int) -> Int {
  if a == 0 or b == 0 { 0 } else { @powers[(@logs[a] + @logs[b]) % @powers.size] }
}

// Returns a + factor * b, a digit at a time with no carries.
fn add_multiple(a: Int, b: Int, factor: Int, prime: Int) -> Int {
  var sum = 0, place = 1
  while place <= max(a, b) {
    sum += (a / place % prime + factor * (b / place % prime)) % prime * place
    place *= prime
  }

  sum
}
