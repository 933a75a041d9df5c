// An index is walked by giving it a visitor, which says after each item whether to go on. A walk
// returns `:stop` if its visitor did, so one walk can be a step of another.

pub type Next = go_on | stop

pub fn stop_if(is_done: Bool) -> Next {
  if is_done { :stop } else { :go_on }
}

// Keeps an item that a walk has found, and stops the walk once there are `most`.
pub fn gather<Item>(edit found: List<Item>, take item: Item, most: Int = Int.max_value()) -> Next {
  if found.size < most { found.push(item) }
  stop_if(found.size >= most)
}
