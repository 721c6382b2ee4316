// Turns the rows of a strip into its columns, each as a list.
import ./lists { Groups, Lists }
import ./rows { Lane, Row, lanes }

// Each bit that's set is kept as its lane and the number of its row.
pub type Transpose { bits: List<(u8, u32)> }

pub spec fn Transpose.column(self, lane: Int) -> [u32] {
  opaque
  column_of(@bits, lane)
}

spec fn column_of(bits: [(u8, u32)], lane: Int) -> [u32] {
  last = bits.last() else return []
  column_of(bits[..bits.size - 1], lane) + if last.0 == lane { [last.1] } else { [] }
}

pub inline fn Transpose.new(expected_size: Size) -> Transpose {
  claim every lane: Lane { result.column(lane) == [] }

  var bits = List<(u8, u32)>()
  bits.reserve(expected_size)
  Transpose { bits }
}

pub inline fn Transpose.add(edit self, number: u32, row: Row) {
  claim every lane: Lane {
    @column(lane)
      == if row.holds(lane) { (old self).column(lane) + [number] } else { (old self).column(lane) }
  }

  var left = row
  while left.pop() is some(next) {
    invariant every lane: Lane { row.holds(lane) or not left.holds(lane) }
    invariant every lane: Lane {
      @column(lane)
        == if row.holds(lane) and not left.holds(lane) {
          (old self).column(lane) + [number]
        } else {
          (old self).column(lane)
        }
    }

    @bits.push((u8(next), number))
  }
}

pub fn Transpose.columns(self) -> Lists<u32> {
  claim result.count() == lanes and result.is_closed()
  claim every lane: Lane { result.list(lane) == @column(lane) }

  var sizes = [u32(0); lanes]
  for (lane, _) in @bits { sizes[lane] += 1 }

  var columns = Groups(sizes, u32(0))
  for done, bit in @bits {
    invariant every lane: Lane { columns.list(lane) == column_of(@bits[..done], lane) }

    columns.add(bit.0, bit.1)
  }

  columns.finish()
}
