// Works out which boards to buy, and which members to saw from each.
import ./inches
import ./materials { Section }
import ./members { Member }

// Sawing is reckoned in eighths of an inch, since each cut between two pieces takes one.
const eighths = 8
const kerf = 1

pub type Board {
  pub readonly section: Section,
  pub readonly length: Int,
  pub readonly cuts: List<Member>,
}
  // Something is cut from it, of its own section, and the pieces and the saw cuts between them fit.
  claim @cuts.size > 0 and every cut in @cuts { cut.section == @section }
  claim 8 * @cuts.sum(cut => cut.length) + (@cuts.size - 1) <= 8 * @length

fn Board.used_eighths(self) -> Int {
  @cuts.sum(cut => cut.length) * eighths + (@cuts.size - 1) * kerf
}

fn Board.has_room(self, member: Member) -> Bool {
  member.section == @section
    and @used_eighths() + kerf + member.length * eighths <= @length * eighths
}

// Changes to the shortest stock that holds the cuts.
fn Board.shorten(edit self, stock: [Int]) {
  claim @cuts == old @cuts and (@length == old @length or stock.has(@length))

  used = @used_eighths()
  for length in stock {
    if length < @length and used <= length * eighths { @length = length }
  }
}

pub data LumberList {
  boards: List<Board>,
  // Members that are longer than any stock.
  special_orders: List<Member>,
}

spec fn times_cut(boards: [Board], member: Member) -> Int {
  boards.sum(board => board.cuts.count_of(member))
}

// Whether some of these pieces take up just this many eighths, counting a saw cut for each.
spec fn can_total(cuts: [Member], share: Int) -> Bool {
  last = cuts.last() else return share == 0
  rest = cuts[..cuts.size - 1]
  can_total(rest, share) or can_total(rest, share - (8 * last.length + 1))
}

// No stocked board that's shorter holds its pieces, and no two that are shorter together, however
// the pieces are shared between them. A board's last piece needs no saw cut.
pub spec fn Board.is_thrifty(self, stock: [Int]) -> Bool {
  whole = 8 * @cuts.sum(cut => cut.length) + @cuts.size
  (every one in stock {
    if whole - 1 <= 8 * one { @length <= one }
  })
    and every share: Int {
      if 0 < share < whole and can_total(@cuts, share) {
        every one in stock {
          every other in stock {
            if share - 1 <= 8 * one and whole - share - 1 <= 8 * other { @length <= one + other }
          }
        }
      }
    }
}

// Puts each member, longest first, on the first board that has room.
pub fn take_off(members: [Member], stock: [Int]) -> LumberList {
  require stock.size > 0

  // Each member is accounted for exactly once, and nothing else is.
  claim every member: Member {
    times_cut(result.boards, member) + result.special_orders.count_of(member)
      == members.count_of(member)
  }

  // The yard sells every board, and nothing is a special order that stock would do for.
  claim every board in result.boards { stock.has(board.length) }
  claim every member in result.special_orders {
    every length in stock { length < member.length }
  }

  claim every board in result.boards { board.is_thrifty(stock) }

  longest = stock.max() else panic("there's some stock")
  queue = members.sorted_by(member => (Int(member.section), -member.length))
  var boards = List<Board>(), special_orders = List<Member>(), at = 0
  for index, member in queue {
    invariant every done: Member {
      times_cut(boards, done) + special_orders.count_of(done) == queue[..index].count_of(done)
    }

    if member.length > longest {
      special_orders.push(member)
      continue
    }

    // Boards that had no room for the last member have none for another of the same length.
    if index > 0 and queue[index - 1].length != member.length { at = 0 }
    while at < boards.size and not boards[at].has_room(member) { at += 1 }
    if at < boards.size {
      boards[at].cuts.push(member)
    } else {
      boards.push(Board { section: member.section, length: longest, cuts: [member] })
    }
  }

  for edit board in boards { board.shorten(stock) }

  LumberList { boards, special_orders }
}

// One line of the order for the yard.
pub data Purchase { section: Section, length: Int, count: Int }

pub fn Purchase.label(self) -> Text {
  "{@count}".pad_start(4) + "  {@section.label} x {inches.show(@length)}"
}

pub fn LumberList.purchases(self) -> List<Purchase> {
  // Every board is on exactly one line, which has the right count.
  claim every board in @boards {
    result.count(line => line.section == board.section and line.length == board.length) == 1
  }

  claim every line in result {
    line.count
      == @boards.count(board => board.section == line.section and board.length == line.length)
  }

  var lines = List<Purchase>()
  for next in @boards {
    (section, length) = (next.section, next.length)
    if lines.any(line => line.section == section and line.length == length) { continue }
    count = @boards.count(board => board.section == section and board.length == length)
    lines.push(Purchase { section, length, count })
  }

  lines.sorted_by(line => (Int(line.section), line.length))
}
