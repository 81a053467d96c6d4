// Lists whose sizes are known in advance, side by side in one piece of memory. Filling them is the
// second half of a counting sort.

// `contents` is what each bucket has been given.
pub type Buckets<T: Plain> {
  pub readonly contents: ProofOnly<List<List<T>>>,
  items: List<T>,
  starts: List<Size>,
  ends: List<Size>,
}
  claim @ends.size == @contents.size and @starts.size == @contents.size + 1
  claim @starts[0] == 0 and @starts[@contents.size] == @items.size
  claim every later in 0..@starts.size {
    every key in 0..later { @starts[key] <= @starts[later] }
  }
  claim every key in 0..@contents.size {
    @starts[key] <= @ends[key] <= @starts[key + 1] <= @items.size
      and identical(@contents[key], @items[@starts[key]..@ends[key]])
  }

pub fn with_room<T: Plain>(sizes: [Size], filler: T) -> Buckets<T> {
  claim result.contents.size == sizes.size
  claim every bucket in result.contents { bucket.size == 0 }

  var starts: List<Size> = [0]
  starts.reserve_exact(sizes.size)
  for at, size in sizes { starts.push(starts[at] + size) }

  Buckets {
    contents: proof_only(sizes.map(_ => List<T>())),
    items: List.filled(starts[sizes.size], filler),
    ends: starts[..sizes.size],
    starts,
  }
}

pub inline fn Buckets.count(self) -> Size { @ends.size }

pub inline fn Buckets.get(self, key: Size) -> [T] {
  claim key < @contents.size and identical(result, @contents[key])

  @items[@starts[key]..@ends[key]]
}

pub inline fn Buckets.push(edit self, key: Size, item: T) {
  claim key < old @contents.size
  claim identical(@contents, (old @contents).with_item_at(key, (old @contents)[key] + [item]))

  end = @ends[key]
  if end == @starts[key + 1] { panic("each item was counted") }
  @items[end] = item
  @ends[key] = end + 1
  @contents = proof_only(@contents.with_item_at(key, @contents[key] + [item]))
}

// Returns one bucket after another. They must all be full.
pub fn Buckets.into_list(take self) -> List<T> {
  claim identical(result, @contents.flat_map(bucket => bucket))

  for key in 0..@count() {
    invariant identical(@items[..@starts[key]], @contents[..key].flat_map(bucket => bucket))

    if @ends[key] != @starts[key + 1] { panic("each item that was counted was added") }
  }

  take @items
}

test "each bucket keeps its items in the order that they came" {
  var buckets = with_room([2, 0, 1], 0)
  for (key, item) in [(0, 7), (2, 8), (0, 9)] { buckets.push(key, item) }
  expect buckets.get(0) == [7, 9] and buckets.get(1).is_empty()
  expect buckets.into_list() == [7, 9, 8]
}
