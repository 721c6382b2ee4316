// Many short lists, packed one after another into a single one.

pub type Lists<T: Plain> { pub readonly items: List<T>, starts: List<u32> }

pub fn Lists.new<T: Plain>() -> Lists<T> { Lists { items: [], starts: [0] } }

pub inline fn Lists.count<T: Plain>(self) -> Size { @starts.size - 1 }

pub inline fn Lists.at<T: Plain>(self, index: Size) -> [T] {
  @items[@starts[index]..@starts[index + 1]]
}

// Adds an item to a list that counts once `close` has been called.
pub inline fn Lists.add<T: Plain>(edit self, item: T) { @items.push(item) }

pub inline fn Lists.close<T: Plain>(edit self) { @starts.push(u32(@items.size)) }

pub fn Lists.push<T: Plain>(edit self, list: [T]) {
  @items.extend(list)
  @close()
}
