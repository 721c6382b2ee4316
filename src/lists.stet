// Many short lists, packed one after another into a single one.

pub type Lists<T: Plain> { pub readonly items: List<T>, starts: List<u32> }

pub fn Lists.new<T: Plain>() -> Lists<T> { Lists { items: [], starts: [0] } }

pub inline fn Lists.count<T: Plain>(self) -> Size { @starts.size - 1 }

pub inline fn Lists.at<T: Plain>(self, index: Size) -> [T] {
  @items[@starts[index]..@starts[index + 1]]
}

// Adds an item to a list that counts once `close` has been called.
pub inline fn Lists.add<T: Plain>(edit self, item: T) { @items.push(item) }

pub inline fn Lists.close<T: Plain>(edit self) { @starts.push(u32(@items.size)) }

pub fn Lists.push<T: Plain>(edit self, list: [T]) {
  @items.extend(list)
  @close()
}

// Adds `count` lists. `each_group` gives the number of each item's list, and `each_item` then gives
// the items along with those numbers.
pub inline fn Lists.push_groups<T: Plain>(
  edit self,
  count: Size,
  filler: T,
  each_group: fn(fn(Size)),
  each_item: fn(fn(Size, T)),
) {
  base = @starts.size
  @starts.grow_by(count, 0)
  edit ends = @starts[base..]
  each_group(group => { ends[group] += 1 })

  // Each list's end begins at its start, and moves up as the list is filled.
  var total = u32(@items.size)
  for edit end in ends { total += replace(edit end, total) }
  @items.grow_to(total, filler)
  edit items = @items[..]
  each_item((group, item) => {
    items[ends[group]] = item
    ends[group] += 1
  })
}

// Returns the items of several lists that are neighbors.
pub inline fn Lists.between<T: Plain>(self, first: Size, end: Size) -> [T] {
  @items[@starts[first]..@starts[end]]
}

pub fn Lists.extend<T: Plain>(edit self, more: Lists<T>) {
  base = u32(@items.size)
  @items.extend(more.items)
  for end in more.starts[1..] { @starts.push(base + end) }
}

// Returns lists of the same sizes that hold other items.
pub fn Lists.with_items<T: Plain, U: Plain>(self, take items: List<U>) -> Lists<U> {
  require items.size == @items.size

  Lists { items, starts: @starts }
}

pub fn Lists.reserve<T: Plain>(edit self, count: Size, items: Size) {
  @starts.reserve_exact(count)
  @items.reserve_exact(items)
}
