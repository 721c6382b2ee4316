// Turns the rows of a strip into its columns, each as a list.
import ./lists { Groups, Lists }
import ./rows { Lane, Row, lanes }

// Each mark is a lane, and the number of a row that has it.
pub type Marks { marks: List<(u8, u32)> }

pub spec fn Marks.column(self, lane: Int) -> [u32] {
  opaque
  column_of(@marks, lane)
}

spec fn column_of(marks: [(u8, u32)], lane: Int) -> [u32] {
  last = marks.last() else return []
  column_of(marks[..marks.size - 1], lane) + if last.0 == lane { [last.1] } else { [] }
}

pub inline fn Marks.new(expected_size: Size) -> Marks {
  claim every lane: Lane { result.column(lane) == [] }

  var marks = List<(u8, u32)>()
  marks.reserve(expected_size)
  Marks { marks }
}

pub inline fn Marks.add(edit self, number: u32, row: Row) {
  claim every lane: Lane {
    @column(lane)
      == if row.holds(lane) { (old self).column(lane) + [number] } else { (old self).column(lane) }
  }

  var left = row
  while left.pop() is some(next) {
    invariant every lane: Lane { row.holds(lane) or not left.holds(lane) }
    invariant every lane: Lane {
      @column(lane)
        == if row.holds(lane) and not left.holds(lane) {
          (old self).column(lane) + [number]
        } else {
          (old self).column(lane)
        }
    }

    @marks.push((u8(next), number))
  }
}

pub fn Marks.columns(self) -> Lists<u32> {
  claim result.count() == lanes and result.is_closed()
  claim every lane: Lane { result.list(lane) == @column(lane) }

  var sizes = [u32(0); lanes]
  for (lane, _) in @marks { sizes[lane] += 1 }

  var columns = Groups(sizes, u32(0))
  for done, mark in @marks {
    invariant every lane: Lane { columns.list(lane) == column_of(@marks[..done], lane) }

    columns.add(mark.0, mark.1)
  }

  columns.finish()
}
