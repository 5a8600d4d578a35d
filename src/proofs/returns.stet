// Lemmas for the claims in returns.stet.
part of returns

// Whether `skipped` has just the characters above `end` that are still to be read, from the top.
spec fn holds_unread(order: [Size], step: Int, end: Int, skipped: [Size]) -> Bool {
  (every at in skipped { at < end and step_of(order, at) >= step })
    and (every j in 0..skipped.size {
      every i in 0..j { skipped[i] < skipped[j] }
    })
    and every at in 0..end {
      if step_of(order, at) >= step { skipped.has(at) }
    }
}

// If a whole word is unread, and its last character is the last one skipped, the rest come before
// it.
proof fn ends_with_word(order: [Size], step: Int, end: Int, skipped: [Size], size: Int) {
  require holds_unread(order, step, end, skipped), size >= 1, skipped.size > 0
  require skipped[skipped.size - 1] - size + 1 >= 0
  require every at in skipped[skipped.size - 1] - size + 1..=skipped[skipped.size - 1] {
    step_of(order, at) >= step
  }

  claim size <= skipped.size
    and skipped[skipped.size - size] == skipped[skipped.size - 1] - size + 1

  if size > 1 { ends_with_word(order, step, end, skipped, size - 1) }
}

proof fn made_returns_nest(order: [Size], found: [Return]) {
  require order_terms.has_no_repeats(order), nests(order), are_made_by(order, order.size, found)
  claim are_nested(found)
  claim every back in found { step_of(order, back.from) >= 0 }

  prove every j in 0..found.size {
    every i in 0..j {
      found[i].from < found[j].to
        or found[j].from < found[i].to
        or (found[j].to < found[i].to and found[i].from < found[j].from)
        or (found[j].from == found[i].to and j == i + 1)
    }
  } by {
    two_returns_nest(order, found[i].to, found[j].to)
    order_terms.source_is_latest(order, found[j].to, found[j - 1].to)
  }
}

proof fn two_returns_nest(order: [Size], first: Int, second: Int) {
  require order_terms.has_no_repeats(order),
    nests(order),
    is_target(order, first),
    is_target(order, second)
  require step_of(order, first) < step_of(order, second)
  claim source_of(order, first) < second
    or source_of(order, second) <= first
    or (second < first and source_of(order, first) < source_of(order, second))

  order_terms.source_is_below(order, second)
  order_terms.source_is_latest(order, second, first)
  reached = reached_by(order, step_of(order, first))
  if first < second < reached { order_terms.nearest_comes_first(order, first, second) }
}

proof fn runs_are_apart(found: [Return], chains: [Run]) {
  require are_nested(found), are_runs_of(found, found.size, chains)
  claim are_apart(chains)

  prove every run in chains {
    every j in 0..run.size {
      every i in 0..j { run[j] < run[i] }
    }
  }
}

// A run that has one mark inside a return was followed before it, and stays inside it to its end.
pub proof fn run_stays_inside(found: [Return], outer: Int, run: Run, step: Int) {
  require are_nested(found), is_chain(found, run), 0 <= outer < found.size, 0 <= step < run.size
  require found[outer].to < run[step] < found[outer].from
  decreases run.size - step
  claim found[outer].to < run[run.size - 1] and first_of(found, run) + run.size - 1 <= outer

  if step < run.size - 1 { run_stays_inside(found, outer, run, step + 1) }
}
