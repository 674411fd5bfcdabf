// What `chunks_by` makes of a list that's sorted by the same key: one run for each key, in order.

pub proof fn runs_of_sorted<T: Exact, K: Equal + Ordered + Exact>(items: [T], key: fn(T) -> K) {
  require items.sorted((a, b) => key(a) < key(b))

  spec runs = items.chunks_by(key)

  claim every run in runs {
    any item in items { identical(item, run[0]) }
  }

  claim every item in items {
    any run in runs { key(run[0]) == key(item) }
  }

  claim every later in 0..runs.size {
    every earlier in 0..later { key(runs[earlier][0]) < key(runs[later][0]) }
  }

  claim every i in 0..runs.size {
    identical(runs[i], items.filter(item => key(item) == key(runs[i][0])))
  } by {
    run_has_its_key(items, key, i, key(runs[i][0]))
  }

  runs_are_in_order(items, key)
}

proof fn runs_are_in_order<T: Exact, K: Equal + Ordered + Exact>(items: [T], key: fn(T) -> K) {
  require items.sorted((a, b) => key(a) < key(b))
  decreases items.size

  spec runs = items.chunks_by(key)

  claim every run in runs {
    any item in items { identical(item, run[0]) }
  }

  claim every item in items {
    any run in runs { key(run[0]) == key(item) }
  }

  claim every later in 0..runs.size {
    every earlier in 0..later { key(runs[earlier][0]) < key(runs[later][0]) }
  }

  if items.size > 0 {
    first_run_of_sorted(items, key)
    runs_are_in_order(items[runs[0].size..], key)
  }
}

proof fn run_has_its_key<T: Exact, K: Equal + Ordered + Exact>(
  items: [T],
  key: fn(T) -> K,
  i: Int,
  wanted: K,
) {
  require items.sorted((a, b) => key(a) < key(b)), 0 <= i < items.chunks_by(key).size
  require wanted == key(items.chunks_by(key)[i][0])
  decreases items.size

  claim identical(items.chunks_by(key)[i], items.filter(item => key(item) == wanted))

  first_run_of_sorted(items, key)
  end = items.chunks_by(key)[0].size
  filter_join(items[..end], items[end..], item => key(item) == wanted)
  if i > 0 {
    runs_are_in_order(items, key)
    filter_none(items[..end], item => key(item) == wanted)
    run_has_its_key(items[end..], key, i - 1, wanted)
  }
}

proof fn first_run_of_sorted<T: Exact, K: Equal + Ordered + Exact>(items: [T], key: fn(T) -> K) {
  require items.sorted((a, b) => key(a) < key(b)), items.size > 0

  spec end = items.chunks_by(key)[0].size

  claim identical(items.chunks_by(key), [items[..end]] + items[end..].chunks_by(key))
  claim every item in items[..end] { key(item) == key(items[0]) }
  claim every item in items[end..] { key(items[0]) < key(item) }
}
