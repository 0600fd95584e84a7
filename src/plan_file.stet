// The text of a plan, which is both the technician's worksheet and what the results are read
// against.
import ./plan { Plan, Word }

const digits_per_limb = 16

pub fn write(plan: Plan) -> Text {
  var text = "batches {plan.words.size}\npools {plan.pool_count}\n"
  text.add("dilution {plan.dilution}\npositives {plan.positives}\n")

  text.add("\n# The batches that go into each pool.\n")
  for pool, members in plan.pools() {
    text.add("pool {pool + 1}:")
    for batch in members { text.add(" {batch + 1}") }
    text.add("\n")
  }

  text.add("\n# Each batch's word, in hexadecimal. The lowest bit is pool 1.\n")
  for batch, word in plan.words {
    text.add("batch {batch + 1}: ")
    write_word(edit text, word, plan.pool_count.ceil_div(4))
    text.add("\n")
  }

  text
}

fn write_word(edit text: Text, word: Word, digits: Size) {
  limbs = word.key()  // This leaves off the high limbs that are zero.
  for at in reverse 0..digits.ceil_div(digits_per_limb) {
    limb = if at < limbs.size { limbs[at] } else { 0 }
    text.add(limb.hex(min(digits - at * digits_per_limb, digits_per_limb)))
  }
}
