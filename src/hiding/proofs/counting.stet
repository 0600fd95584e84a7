// General facts about counting, which don't mention plans or masks.

// If a group's members have all the items between them, one of them has at least an equal part.
pub proof fn some_member_has_an_equal_part<T: Exact>(
  items: [T],
  group: [Int],
  has: fn(Int, T) -> Bool,
  most: Int,
) {
  require every item in items {
    any member in group { has(member, item) }
  }

  require every member in group { items.count(item => has(member, item)) <= most }
  claim items.size <= group.size * most

  parts_add_up(items, group, has, most)
}

proof fn parts_add_up<T: Exact>(items: [T], group: [Int], has: fn(Int, T) -> Bool, most: Int) {
  require every member in group { items.count(item => has(member, item)) <= most }
  decreases group.size
  claim items.count(item => any member in group { has(member, item) }) <= group.size * most

  if group.last() is some(last) {
    others = group[..group.size - 1]
    parts_add_up(items, others, has, most)
    count_of_either(
      items,
      item => any member in group { has(member, item) },
      item => any member in others { has(member, item) },
      item => has(last, item),
    )
  }
}

proof fn count_of_either<T: Exact>(
  items: [T],
  either: fn(T) -> Bool,
  one: fn(T) -> Bool,
  other: fn(T) -> Bool,
) {
  require every item in items {
    if either(item) { one(item) or other(item) }
  }

  claim items.count(either) <= items.count(one) + items.count(other)
}
