// Why the facts that are kept are those with the widest gaps.
part of influence

spec fn is_at_least(a: Fraction, b: Fraction) -> Bool {
  opaque
  a.surplus(b) >= 0
}

proof fn at_least_is_transitive(a: Fraction, b: Fraction, c: Fraction) {
  about is_at_least(a, b), is_at_least(b, c)

  require is_at_least(a, b) and is_at_least(b, c)

  claim is_at_least(a, c)

  prove a.surplus(b) * c.denominator.value() >= 0 and b.surplus(c) * a.denominator.value() >= 0
}

spec fn is_in_order(best: [Ranked]) -> Bool {
  every j in 0..best.size {
    every i in 0..j {
      is_at_least(best[i].gap, best[j].gap) and best[i].event != best[j].event
    }
  }
}

// Whatever has been seen and dropped is no wider than any of the best.
spec fn is_best_of(best: [Ranked], seen: [Ranked], count: Int) -> Bool {
  opaque
  best.size <= count
    and is_in_order(best)
    and (every kept in best { seen.has(kept) })
    and every ranked in seen {
      best.has(ranked)
        or (best.size == count and every kept in best { is_at_least(kept.gap, ranked.gap) })
    }
}

proof fn inserting_keeps_order(best: [Ranked], at: Int, ranked: Ranked) {
  require is_in_order(best)
    and 0 <= at <= best.size
    and every kept in best { kept.event != ranked.event }
  require at == 0 or is_at_least(best[at - 1].gap, ranked.gap)
  require at == best.size or is_at_least(ranked.gap, best[at].gap)
  claim is_in_order(best[..at] + [ranked] + best[at..])
}
