// Why pairs put a floor under the patches.

part of pairs

proof fn wide_pairs_have_patches(widths: [u8], items: [u64], gap: Int, base: u64, width: Width) {
  require widths.size <= gap, widths.size + gap <= items.size
  require every i, own in widths { own == gap_width(items[i + gap] -% items[i]) }
  decreases widths.size

  spec n = widths.size
  claim widths.count(own => own > width)
    <= 2 * n - offers.held(items[..n], base, width) - offers.held(items[gap..gap + n], base, width)

  if n > 0 {
    spec (a, b) = (items[n - 1], items[n - 1 + gap])
    wide_pairs_have_patches(widths[..n - 1], items, gap, base, width)
    close_together(a -% base, b -% base, width)
  }
}

proof fn close_together(a: u64, b: u64, width: Width) {
  claim if a <= largest(width) and b <= largest(width) { gap_width(b -% a) <= width }

  offers.wider_is_larger(min(b -% a, 0 -% (b -% a)), largest(width))
}

proof fn floor_for_base(pairs: Pairs, items: [u64], gap: Int, base: u64, width: Width) {
  require pairs.are_of(items, gap)
  claim items.size - offers.held(items, base, width) >= pairs.wider_than(width)
  claim offers.reach(items, base) >= pairs.widest

  spec n = pairs.count
  wide_pairs_have_patches(pairs.widths[..n], items, gap, base, width)
  prove pairs.widths[..] == pairs.widths[..n] + pairs.widths[n..]
  prove every i in 0..n { pairs.widths[i] <= offers.reach(items, base) } by {
    offers.width_of_difference(items[i + gap] -% base, items[i] -% base)
    prove (items[i + gap] -% base) -% (items[i] -% base) == items[i + gap] -% items[i]
  }
}

pub proof fn pairs_are_a_floor(pairs: Pairs, form: Form, items: [u64], gap: Int) {
  require offers.can_offer(form, items), pairs.are_of(items, gap)
  claim pairs.are_a_floor(form, items)

  prove every width in 0..=64 { pairs.are_under(offers.offer(form, items, width)) } by {
    floor_for_base(pairs, items, gap, offers.offer(form, items, width).base, width)
    offers.patches_fit(items, offers.offer(form, items, width).base, width)
  }
}
