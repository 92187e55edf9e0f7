// Why the widths that the quick search passes over are too costly.

part of quick

// The size of what's offered at a width.
spec fn Search.price(self, width: Width) -> Int { offers.offer(@form, @given, width).size() }

spec fn Search.patches_at(self, width: Width) -> Int {
  offers.offer(@form, @given, width).patch_count
}

// This gets smaller whenever a width is closed.
spec fn Search.still_open(self) -> Int { @open_widths + Int(@is_full_width_open) }

spec fn Search.is_over(self) -> Bool { offers.is_unbeaten(@to_beat, @form, @given) }

proof fn too_many_patches(search: Search, width: Width, patch_count: Int) {
  require 0 <= patch_count <= search.patches_at(width)
  require patch_count * search.patch_bits(width) > 8 * max(search.room(width) - 1, 0)
  claim search.to_beat <= search.price(width)

  spec offer = offers.offer(search.form, search.given, width)
  offers.size_is_at_least(offer, patch_count, search.pairs.least_patch_width(width))
}

proof fn no_room(search: Search, width: Width, wider: Width) {
  require width <= wider, search.room(width) < 0
  claim search.to_beat <= search.price(wider)

  offers.size_is_at_least(offers.offer(search.form, search.given, wider), 0, 0)
}

proof fn too_few_held(search: Search, width: Width) {
  spec patch_count = search.patches_at(width)

  require search.given.size - patch_count < search.least_held(search.given, width)

  claim search.to_beat <= search.price(width)

  too_many_patches(search, width, patch_count)
}

proof fn narrower_holds_no_more(items: [u64], base: u64, narrower: Width, width: Width) {
  require narrower <= width
  claim offers.held(items, base, narrower) <= offers.held(items, base, width)
}

proof fn majority_is_best(items: [u64], base: u64) {
  require items.has(base), 2 * offers.held(items, base, 0) > items.size
  claim offers.is_best_base(items, base, 0)
}
