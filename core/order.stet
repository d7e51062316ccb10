// Terms for claims about an order of the parts.

// Returns a part's position in the order, or the order's size if it isn't there.
pub spec fn place(order: [u32], part: Int) -> Int {
  opaque

  claim 0 <= result <= order.size and (result == order.size or order[result] == part)
  claim every at in 0..result { order[at] != part }

  order.find_where(other => other == part) else order.size
}

pub spec fn has_each_once(order: [u32], part_count: Int) -> Bool {
  order.size == part_count
    and (every part in 0..part_count { place(order, part) < part_count })
    and every at, part in order { part < part_count and place(order, part) == at }
}

pub proof fn no_room_for_repeats(order: [u32]) {
  require every part in 0..order.size {
    any at in 0..order.size { order[at] == part }
  }

  claim has_each_once(order, order.size)

  pigeonhole_in_range(range_list(0, order.size), part => place(order, part), 0, order.size)
}
