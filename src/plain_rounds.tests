// A slow and obvious round of retests, written from the words of its three steps.
import ./plan { Plan }
import ./screening { Reading }

// Returns the members of each new pool, or none if the steps fail.
pub fn new_pools(plan: Plan, readings: [Reading], tests: Int, confirm: Bool) -> List<List<u32>>? {
  verdicts = screening.interpret(plan, readings).verdicts
  var positives = List<List<u32>>()
  for pool, members in plan.pools {
    if readings[pool] == :positive { positives.push(members) }
  }

  var own = List<List<u32>>(), others = List<u32>()
  for batch, verdict in verdicts {
    alone: List<u32> = [u32(batch)]
    if verdict is :withdrawn { own.push(alone) }
    if verdict is :implicated(_) and confirm and not positives.has(alone) { own.push(alone) }
    if verdict is :unresolved { others.push(u32(batch)) }
  }

  if own.size > tests { return none }
  var further = List.filled(min(tests - own.size, others.size), List<u32>())
  for batch in others {
    var emptiest: Size? = none
    for pool, members in further {
      is_known = positives.any(positive => {
        positive.has(batch)
          and positive.all(b => verdicts[b] is :cleared or b == batch or members.has(b))
      })

      if members.size == plan.dilution or is_known { continue }
      if emptiest is some(best) and further[best].size <= members.size { continue }
      emptiest = pool
    }

    further[try emptiest].push(batch)
  }

  own + further
}
