// What `chunks_by` makes of a list that's sorted by the same key: one run for each key, in order.

pub proof fn runs_of_sorted<T: Exact, K: Equal + Ordered + Exact>(items: [T], key: fn(T) -> K) {
  require items.sorted((a, b) => key(a) < key(b))
  decreases items.size

  spec runs = items.chunks_by(key)

  claim every run in runs {
    any item in items { identical(item, run[0]) }
  }

  claim every run in runs {
    identical(run, items.filter(item => key(item) == key(run[0])))
  }

  claim every item in items {
    any run in runs { key(run[0]) == key(item) }
  }

  claim every later in 0..runs.size {
    every earlier in 0..later { key(runs[earlier][0]) < key(runs[later][0]) }
  }

  if items.size > 0 {
    end = runs[0].size
    runs_of_sorted(items[end..], key)
    prove identical(runs, [items[..end]] + items[end..].chunks_by(key))
    prove every item in items[..end] { key(item) == key(items[0]) }
    prove every item in items[end..] { key(items[0]) < key(item) }
  }
}
