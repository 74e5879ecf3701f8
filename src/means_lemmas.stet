// Facts about fractions that other proofs rely on. None of this runs.
part of means

pub proof fn order_is_transitive(a: Mean, b: Mean, c: Mean) {
  about is_less(b, a), is_less(b, c)
  claim if not is_less(b, a) and is_less(b, c) { is_less(a, c) }
}

// Two actions' chances are in the same order as their improvements.
pub proof fn adding_keeps_order(base: Mean, a: Mean, b: Mean, with_a: Mean, with_b: Mean) {
  about is_sum(with_a, base, a), is_sum(with_b, base, b)

  require is_sum(with_a, base, a), is_sum(with_b, base, b)

  claim is_less(with_a, with_b) == is_less(a, b)
}

pub proof fn rounding_keeps_order(a: Mean, b: Mean, shown_a: Points, shown_b: Points) {
  about shows_chance(shown_a, a), shows_chance(shown_b, b)

  require shows_chance(shown_a, a), shows_chance(shown_b, b)

  claim is_less(b, a) or shown_a <= shown_b
}

pub proof fn net_is_shown(base: Mean, gain: Mean, loss: Mean, net: Mean, shown: Points) {
  require is_net(net, base, gain, loss), shows_chance(shown, net)
  claim shown.units == shown_net(base, gain, loss)
}

// A larger gain or a smaller loss never lowers the chance that's shown.
pub proof fn more_shows_no_less(
  base: Mean,
  gain: Mean,
  loss: Mean,
  larger_gain: Mean,
  smaller_loss: Mean,
) {
  require not is_less(larger_gain, gain), not is_less(smaller_loss, loss)
  claim shown_net(base, gain, loss) <= shown_net(base, larger_gain, smaller_loss)

  // What the first sum shows, the second still gives, changing one term at a time.
  shown = shown_net(base, gain, loss)
  more_of_one_gives(base, gain, larger_gain, loss, shown)
  more_of_one_gives(base, loss, smaller_loss, larger_gain, shown)
}

proof fn more_of_one_gives(base: Mean, term: Mean, larger: Mean, other: Mean, hundredths: Int) {
  require not is_less(larger, term)
  claim if net_gives(base, term, other, hundredths) { net_gives(base, larger, other, hundredths) }

  count = base.count * other.count
  spare = (base.total * other.count + other.total * base.count) * 100 - hundredths * count
  prove net_gives(base, term, other, hundredths) == covers(term, spare, count * 100)
}

// Whether term + spare / count >= 0.
spec fn covers(term: Mean, spare: Int, count: Int) -> Bool {
  spare * term.count + term.total * count >= 0
}
