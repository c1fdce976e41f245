// Why a stable sort by time keeps the order of the chunks that depend on each other.
part of sending

spec fn is_sort_of(sent: [Chunk], made: [Chunk]) -> Bool {
  is_in_time_order(sent) and keeps_ties(sent, made, (a, b) => a.at < b.at)
}

// A list may add the same item twice, so this follows the chunks' indexes, which are all different.
proof fn sort_keeps_own_order(sent: [Chunk], made: [Chunk], id: Id) {
  require is_sort_of(sent, made), is_each_in_time_order(made)
  claim chunks_for(sent, id) == chunks_for(made, id)

  order = send_order(made, made.size)
  all = range_list(0, made.size)
  order_has_all(made, made.size)
  order_is_sorted(made, made.size)
  sort_follows_order(sent, made)
  permutation_filter(order, all, i => nth(made, i).id == id)
  permutation_sorted(indexes_for(made, order, id), indexes_for(made, all, id), (a, b) => a < b)
  gather_for(made, order, id)
  gather_for(made, all, id)
}

spec fn nth(chunks: [Chunk], index: Int) -> Chunk {
  chunks.get(index) else Chunk { at: 0, id: 0, event: :end(none) }
}

spec fn gather(made: [Chunk], order: [Int]) -> [Chunk] { order.map(i => nth(made, i)) }

spec fn indexes_for(made: [Chunk], order: [Int], id: Id) -> [Int] {
  order.filter(i => nth(made, i).id == id)
}

// The indexes of the first `count` chunks, in the order that they're sent.
spec fn send_order(made: [Chunk], count: Int) -> [Int] {
  decreases count

  if count <= 0 { return [] }
  others = send_order(made, count - 1)
  at = nth(made, count - 1).at
  others.filter(i => nth(made, i).at <= at) + [count - 1] + others.filter(i => nth(made, i).at > at)
}

spec fn goes_before(made: [Chunk], a: Int, b: Int) -> Bool {
  nth(made, a).at < nth(made, b).at or (nth(made, a).at == nth(made, b).at and a < b)
}

proof fn order_has_all(made: [Chunk], count: Int) {
  require count >= 0
  decreases count
  claim is_permutation(send_order(made, count), range_list(0, count))

  if count > 0 { order_has_all(made, count - 1) }
}

proof fn order_is_sorted(made: [Chunk], count: Int) {
  decreases count

  spec order = send_order(made, count)
  claim every index in order { 0 <= index < count }
  claim every j in 0..order.size {
    every i in 0..j { goes_before(made, order[i], order[j]) }
  }

  if count > 0 { order_is_sorted(made, count - 1) }
}

proof fn sort_follows_order(sent: [Chunk], made: [Chunk]) {
  require is_sort_of(sent, made)
  claim sent == gather(made, send_order(made, made.size))

  order = send_order(made, made.size)
  order_has_all(made, made.size)
  order_is_sorted(made, made.size)

  keeps_ties_by_indexes(gather(made, order), made, order, (a, b) => a.at < b.at)
  stable_sorts_agree(sent, gather(made, order), made, (a, b) => a.at < b.at)
}

proof fn gather_for(made: [Chunk], order: [Int], id: Id) {
  claim chunks_for(gather(made, order), id) == gather(made, indexes_for(made, order, id))
}
