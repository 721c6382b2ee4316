// Many short lists, packed one after another into a single one.

pub type Lists<T: Plain> { pub readonly items: List<T>, starts: List<u32> }
  claim @starts.size > 0 and @starts[0] == 0 and ascends(@starts)
  claim @starts[@starts.size - 1] <= @items.size

pub spec fn ascends(numbers: [u32]) -> Bool {
  every later in 0..numbers.size {
    every earlier in 0..later { numbers[earlier] <= numbers[later] }
  }
}

// This is `at` for proofs. It's empty where there's no such list.
pub spec fn Lists.list<T: Plain>(self, index: Int) -> [T] {
  opaque

  claim 0 <= index < @count() or result.size == 0

  if 0 <= index < @starts.size - 1 { @items[@starts[index]..@starts[index + 1]] } else { [] }
}

// No item is waiting for `close`.
pub fn Lists.is_closed<T: Plain>(self) -> Bool { @starts[@starts.size - 1] == @items.size }

pub fn Lists.new<T: Plain>() -> Lists<T> { Lists { items: [], starts: [0] } }

pub inline fn Lists.count<T: Plain>(self) -> Size { @starts.size - 1 }

pub inline fn Lists.at<T: Plain>(self, index: Size) -> [T] {
  claim index < @count() and identical(result, @list(index))

  @items[@starts[index]..@starts[index + 1]]
}

// Adds an item to a list that counts once `close` has been called.
pub inline fn Lists.add<T: Plain>(edit self, item: T) { @items.push(item) }

pub inline fn Lists.close<T: Plain>(edit self) { @starts.push(u32(@items.size)) }

pub fn Lists.push<T: Plain>(edit self, list: [T]) {
  claim @count() == (old self).count() + 1 and @is_closed()
  claim every index in 0..(old self).count() { identical(@list(index), (old self).list(index)) }
  claim if (old self).is_closed() { identical(@list(@count() - 1), list) }

  @items.extend(list)
  @close()
}

// This is `between` for proofs.
pub spec fn Lists.span<T: Plain + Equal>(self, first: Int, end: Int) -> [T] {
  opaque

  if 0 <= first <= end <= @count() { @items[@starts[first]..@starts[end]] } else { [] }
}

pub proof fn span_has<T: Plain + Equal>(lists: Lists<T>, first: Int, end: Int, item: T) {
  require 0 <= first, end <= lists.count()
  decreases max(end, 0)
  claim lists.span(first, end).has(item) == any index in first..end { lists.list(index).has(item) }

  if first < end { span_has(lists, first, end - 1, item) }
}

// Returns the items of several lists that are neighbors.
pub inline fn Lists.between<T: Plain + Equal>(self, first: Size, end: Size) -> [T] {
  claim end <= @count() and identical(result, @span(first, end))

  @items[@starts[first]..@starts[end]]
}

pub fn Lists.extend<T: Plain>(edit self, more: Lists<T>) {
  claim @count() == (old self).count() + more.count()
  claim if (old self).is_closed() and more.is_closed() { @is_closed() }
  claim every index in 0..(old self).count() { identical(@list(index), (old self).list(index)) }
  claim if (old self).is_closed() {
    every index in (old self).count()..@count() {
      identical(@list(index), more.list(index - (old self).count()))
    }
  }

  base = u32(@items.size)
  @items.extend(more.items)
  for end in more.starts[1..] { @starts.push(base + end) }
}

// Returns lists of the same sizes that hold other items.
pub fn Lists.with_items<T: Plain, U: Plain>(self, take items: List<U>) -> Lists<U> {
  require items.size == @items.size

  Lists { items, starts: @starts }
}

pub fn Lists.reserve<T: Plain>(edit self, count: Size, items: Size) {
  @starts.reserve_exact(count)
  @items.reserve_exact(items)
}

// Lists whose sizes are known, and that are being filled in any order.
pub type Groups<T: Plain> { items: List<T>, starts: List<u32>, ends: List<u32> }
  claim @starts.size == @ends.size + 1 and @starts[0] == 0 and ascends(@starts)
  claim @starts[@ends.size] == @items.size
  claim every group, end in @ends { @starts[group] <= end <= @starts[group + 1] }

pub spec fn Groups.count<T: Plain>(self) -> Int { @ends.size }

pub spec fn Groups.list<T: Plain>(self, group: Int) -> [T] {
  opaque

  if 0 <= group < @ends.size { @items[@starts[group]..@ends[group]] } else { [] }
}

pub inline fn Groups.new<T: Plain>(sizes: [u32], filler: T) -> Groups<T> {
  claim result.count() == sizes.size
  claim every group: Int { result.list(group).size == 0 }

  var starts = List.filled(sizes.size + 1, u32(0)), total: u32 = 0
  for group, size in sizes {
    invariant starts[0] == 0 and starts[group] == total and ascends(starts[..group + 1])

    total += size
    starts[group + 1] = total
  }

  Groups { items: List.filled(total, filler), ends: copy starts[..sizes.size], starts }
}

pub inline fn Groups.add<T: Plain>(edit self, group: Size, item: T) {
  claim group < @count() and @count() == (old self).count()
  claim identical(@list(group), (old self).list(group) + [item])
  claim every other: Int {
    other == group or identical(@list(other), (old self).list(other))
  }

  end = @ends[group]
  if end >= @starts[group + 1] { panic("a group has more items than were counted") }
  @items[end] = item
  @ends[group] = end + 1
}

pub inline fn Groups.finish<T: Plain>(take self) -> Lists<T> {
  claim result.count() == @count() and result.is_closed()
  claim every group: Int { identical(result.list(group), @list(group)) }

  if @ends != @starts[1..] { panic("a group has fewer items than were counted") }
  Lists { items: take @items, starts: take @starts }
}
