// An empty list with room for `count` items. Room that's never used takes no real memory, whereas a
// list that grows leaves a trail of smaller blocks behind it.
pub fn list_for<T>(count: Int) -> List<T> {
  var list = List<T>()
  list.reserve_exact(count)
  list
}
