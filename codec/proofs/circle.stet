// Lemmas about the windows on a Circle.

part of circle

// How many items the window from this place holds.
spec fn Circle.held_from(self, start: Int, width: Width) -> Int {
  require 0 <= start < @count

  offers.held(@given, @items[start], width)
}

// A window holds the items that follow its base, if it starts at the first of any repeats.
proof fn window_is_a_run(circle: Circle, start: Int, width: Width) {
  require 0 <= start < circle.count, start == 0 or circle.items[start - 1] != circle.items[start]

  spec base = circle.items[start]
  claim every k in 0..circle.count {
    (circle.items[start + k] -% base <= fields.largest(width))
      == (k < circle.held_from(start, width))
  }

  spec lap = circle.items[..circle.count]
  spec is_inside = lap.map(item => item -% base <= fields.largest(width))
  prove is_inside.count(flag => flag) == offers.held(lap, base, width)

  counts.inside_come_first(is_inside, start)
}

proof fn has_each_item(circle: Circle) {
  claim every start in 0..circle.count { circle.given.has(circle.items[start]) }
  claim every item in circle.given {
    any start in 0..circle.count { circle.items[start] == item }
  }
}

proof fn no_window_is_narrower(circle: Circle, held: Length, span: u64, base: u64, width: Width) {
  require held <= circle.count, circle.given.has(base), width < span.bit_width()
  require every start in 0..circle.count {
    span <= circle.items[start + held - 1] -% circle.items[start]
  }

  claim offers.held(circle.given, base, width) < held

  prove span > fields.largest(width) by bits

  spec lap = circle.items[..circle.count]
  if lap.find(base) is some(at) {
    spec start = offers.first_twin(lap, at)
    window_is_a_run(circle, start, width)
  }
}
