// What `chunks_by` makes of a list that's sorted by the same key: one chunk for each key, in order.

pub proof fn chunks_of_sorted<T: Exact, K: Equal + Ordered + Exact>(items: [T], key: fn(T) -> K) {
  require items.sorted((a, b) => key(a) < key(b))

  spec chunks = items.chunks_by(key)

  claim every chunk in chunks {
    any item in items { identical(item, chunk[0]) }
  }

  claim every item in items {
    any chunk in chunks { key(chunk[0]) == key(item) }
  }

  claim every later in 0..chunks.size {
    every earlier in 0..later { key(chunks[earlier][0]) < key(chunks[later][0]) }
  }

  claim every i in 0..chunks.size {
    identical(chunks[i], items.filter(item => key(item) == key(chunks[i][0])))
  } by {
    chunk_has_its_key(items, key, i, key(chunks[i][0]))
  }

  chunks_are_in_order(items, key)
}

proof fn chunks_are_in_order<T: Exact, K: Equal + Ordered + Exact>(items: [T], key: fn(T) -> K) {
  require items.sorted((a, b) => key(a) < key(b))
  decreases items.size

  spec chunks = items.chunks_by(key)

  claim every chunk in chunks {
    any item in items { identical(item, chunk[0]) }
  }

  claim every item in items {
    any chunk in chunks { key(chunk[0]) == key(item) }
  }

  claim every later in 0..chunks.size {
    every earlier in 0..later { key(chunks[earlier][0]) < key(chunks[later][0]) }
  }

  if items.size > 0 {
    first_chunk_of_sorted(items, key)
    chunks_are_in_order(items[chunks[0].size..], key)
  }
}

proof fn chunk_has_its_key<T: Exact, K: Equal + Ordered + Exact>(
  items: [T],
  key: fn(T) -> K,
  i: Int,
  wanted: K,
) {
  require items.sorted((a, b) => key(a) < key(b)), 0 <= i < items.chunks_by(key).size
  require wanted == key(items.chunks_by(key)[i][0])
  decreases items.size

  claim identical(items.chunks_by(key)[i], items.filter(item => key(item) == wanted))

  first_chunk_of_sorted(items, key)
  end = items.chunks_by(key)[0].size
  filter_join(items[..end], items[end..], item => key(item) == wanted)
  if i > 0 {
    chunks_are_in_order(items, key)
    filter_none(items[..end], item => key(item) == wanted)
    chunk_has_its_key(items[end..], key, i - 1, wanted)
  }
}

proof fn first_chunk_of_sorted<T: Exact, K: Equal + Ordered + Exact>(items: [T], key: fn(T) -> K) {
  require items.sorted((a, b) => key(a) < key(b)), items.size > 0

  spec end = items.chunks_by(key)[0].size

  claim identical(items.chunks_by(key), [items[..end]] + items[end..].chunks_by(key))
  claim every item in items[..end] { key(item) == key(items[0]) }
  claim every item in items[end..] { key(items[0]) < key(item) }
}
