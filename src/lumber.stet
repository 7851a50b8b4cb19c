// Works out which boards to buy, and which members to saw from each.
import ./inches
import ./materials { Section }
import ./members { Member }

// Sawing is reckoned in eighths of an inch, since a saw cut takes one.
const eighths = 8
const kerf = 1

// The share of a board that pieces of this total length take up. It counts a saw cut after each.
fn share_of(length: Int, pieces: Int = 1) -> Int { length * eighths + pieces * kerf }

// The last piece doesn't need its saw cut, so that one may run off the end.
fn room_in(length: Int) -> Int { length * eighths + kerf }

pub type Board {
  pub readonly section: Section,
  pub readonly length: Int,
  pub readonly cuts: List<Member>,
}
  // Something is cut from it, of its own section, and the pieces and the saw cuts between them fit.
  claim @cuts.size > 0 and every cut in @cuts { cut.section == @section }
  claim 8 * @cuts.sum(cut => cut.length) + (@cuts.size - 1) <= 8 * @length

fn Board.used(self) -> Int {
  claim result == 8 * @cuts.sum(cut => cut.length) + @cuts.size

  share_of(@cuts.sum(cut => cut.length), @cuts.size)
}

fn Board.has_room(self, member: Member) -> Bool {
  member.section == @section and @used() + share_of(member.length) <= room_in(@length)
}

// Returns the shortest stock that has room for this share, unless this board is shorter.
fn Board.shortest_for(self, share: Int, stock: [Int]) -> Int {
  claim result == @length or (stock.has(result) and result < @length and share - 1 <= 8 * result)
  claim every length in stock {
    if share - 1 <= 8 * length { result <= length }
  }

  stock.filter(length => length < @length and share <= room_in(length)).min() else @length
}

fn Board.shortened(take self, stock: [Int]) -> Board {
  claim result.cuts == old @cuts and result.beats_any_one(stock)
  claim result.length == old @length or stock.has(result.length)

  @length = @shortest_for(@used(), stock)
  self
}

// Returns boards that hold the same pieces, and can't be bettered by one or two others.
fn Board.economized(take self, stock: [Int]) -> List<Board> {
  proved require stock.has(@length) and @beats_any_one(stock)

  claim every member: Member { times_cut(result, member) == (old @cuts).count_of(member) }
  claim every board in result { stock.has(board.length) and board.is_thrifty(stock) }

  (first, second) = @divided(stock) else return [self]
  first.economized(stock) + second.economized(stock)
}

// Returns the two boards that hold its pieces in the fewest feet, if that's fewer than it has.
fn Board.divided(self, stock: [Int]) -> (Board, Board)? {
  proved require stock.has(@length)

  claim if result is none { @beats_any_two(stock) }
  claim if result is some((first, second)) {
    stock.has(first.length)
      and stock.has(second.length)
      and first.beats_any_one(stock)
      and second.beats_any_one(stock)
  }

  claim if result is some((first, second)) {
    every member: Member {
      first.cuts.count_of(member) + second.cuts.count_of(member) == @cuts.count_of(member)
    }
  }

  if stock.all(length => @length <= 2 * length) { return none }

  whole = @used()
  choices = shares_of(@cuts).keys().filter(share => 0 < share < whole)
  best = try choices.min_by(share => @length_of_two(share, whole - share, stock))
  if @length_of_two(best, whole - best, stock) >= @length { return none }
  (first, second) = parted(@cuts, best)
  (
    Board { section: @section, length: @length, cuts: first }.shortened(stock),
    Board { section: @section, length: @length, cuts: second }.shortened(stock),
  )
}

fn Board.length_of_two(self, share: Int, rest: Int, stock: [Int]) -> Int {
  claim every one in stock {
    every other in stock {
      if share - 1 <= 8 * one and rest - 1 <= 8 * other { result <= one + other }
    }
  }

  @shortest_for(share, stock) + @shortest_for(rest, stock)
}

// Returns each share of a board that some of the pieces would take up. There may be hundreds of
// pieces, which is too many to try every choice of them.
fn shares_of(cuts: [Member]) -> Set<Int> {
  claim every share: Int { result.has(share) == can_total(cuts, share) }

  var shares = Set.of([0])
  for at, cut in cuts {
    invariant every share: Int { shares.has(share) == can_total(cuts[..at], share) }

    shares.extend(shares.keys().map(share => share + share_of(cut.length)))
  }

  shares
}

// Returns some of the pieces that take up just this share, and the rest.
fn parted(cuts: [Member], share: Int) -> (List<Member>, List<Member>) {
  proved require can_total(cuts, share)

  claim 8 * result.0.sum(cut => cut.length) + result.0.size == share
  claim result.0.sum(cut => cut.length) + result.1.sum(cut => cut.length)
    == cuts.sum(cut => cut.length)
  claim result.0.size + result.1.size == cuts.size
  claim every member: Member {
    result.0.count_of(member) + result.1.count_of(member) == cuts.count_of(member)
  }

  var chosen = List<Member>(), rest = List<Member>(), left = share
  for at, cut in reverse cuts {
    invariant can_total(cuts[..at], left)
    invariant 8 * chosen.sum(cut => cut.length) + chosen.size == share - left
    invariant chosen.sum(cut => cut.length) + rest.sum(cut => cut.length)
      == cuts[at..].sum(cut => cut.length)
    invariant every member: Member {
      chosen.count_of(member) + rest.count_of(member) == cuts[at..].count_of(member)
    }

    if shares_of(cuts[..at]).has(left) {
      rest.insert(0, cut)
    } else {
      chosen.insert(0, cut)
      left -= share_of(cut.length)
    }
  }

  (chosen, rest)
}

pub data LumberList {
  boards: List<Board>,
  // Members that are longer than any stock.
  special_orders: List<Member>,
}

spec fn times_cut(boards: [Board], member: Member) -> Int {
  boards.sum(board => board.cuts.count_of(member))
}

// Whether some of these pieces take up just this many eighths, counting a saw cut for each.
spec fn can_total(cuts: [Member], share: Int) -> Bool {
  last = cuts.last() else return share == 0
  rest = cuts[..cuts.size - 1]
  can_total(rest, share) or any before: Int {
    can_total(rest, before) and share == before + 8 * last.length + 1
  }
}

// No stocked board that's shorter holds its pieces, and no two that are shorter together.
pub spec fn Board.is_thrifty(self, stock: [Int]) -> Bool {
  @beats_any_one(stock) and @beats_any_two(stock)
}

spec fn Board.beats_any_one(self, stock: [Int]) -> Bool {
  used = 8 * @cuts.sum(cut => cut.length) + (@cuts.size - 1)
  every one in stock {
    if used <= 8 * one { @length <= one }
  }
}

// That's however the pieces are shared between them. A board's last piece needs no saw cut.
spec fn Board.beats_any_two(self, stock: [Int]) -> Bool {
  whole = 8 * @cuts.sum(cut => cut.length) + @cuts.size
  every share: Int {
    if 0 < share < whole and can_total(@cuts, share) {
      every one in stock {
        every other in stock {
          if share - 1 <= 8 * one and whole - share - 1 <= 8 * other { @length <= one + other }
        }
      }
    }
  }
}

// Puts each member, longest first, on the first board that has room, and then economizes on each.
pub fn take_off(members: [Member], stock: [Int]) -> LumberList {
  require stock.size > 0

  // Each member is accounted for exactly once, and nothing else is.
  claim every member: Member {
    times_cut(result.boards, member) + result.special_orders.count_of(member)
      == members.count_of(member)
  }

  // The yard sells every board, and nothing is a special order that stock would do for.
  claim every board in result.boards { stock.has(board.length) }
  claim every member in result.special_orders {
    every length in stock { length < member.length }
  }

  claim every board in result.boards { board.is_thrifty(stock) }

  longest = stock.max() else panic("there's some stock")
  queue = members.sorted_by(member => (Int(member.section), -member.length))
  var boards = List<Board>(), special_orders = List<Member>(), at = 0
  for index, member in queue {
    invariant every done: Member {
      times_cut(boards, done) + special_orders.count_of(done) == queue[..index].count_of(done)
    }

    if member.length > longest {
      special_orders.push(member)
      continue
    }

    // Boards that had no room for the last member have none for another of the same length.
    if index > 0 and queue[index - 1].length != member.length { at = 0 }
    while at < boards.size and not boards[at].has_room(member) { at += 1 }
    if at < boards.size {
      boards[at].cuts.push(member)
    } else {
      boards.push(Board { section: member.section, length: longest, cuts: [member] })
    }
  }

  var bought = List<Board>()
  for done, board in boards {
    invariant every member: Member {
      times_cut(bought, member) == times_cut(boards[..done], member)
    }

    bought.append(board.shortened(stock).economized(stock))
  }

  LumberList { boards: bought, special_orders }
}

// One line of the order for the yard.
pub data Purchase { section: Section, length: Int, count: Int }

pub fn Purchase.label(self) -> Text {
  "{@count}".pad_start(4) + "  {@section.label} x {inches.show(@length)}"
}

pub fn LumberList.purchases(self) -> List<Purchase> {
  // Every board is on exactly one line, which has the right count.
  claim every board in @boards {
    result.count(line => line.section == board.section and line.length == board.length) == 1
  }

  claim every line in result {
    line.count
      == @boards.count(board => board.section == line.section and board.length == line.length)
  }

  var lines = List<Purchase>()
  for next in @boards {
    (section, length) = (next.section, next.length)
    if lines.any(line => line.section == section and line.length == length) { continue }
    count = @boards.count(board => board.section == section and board.length == length)
    lines.push(Purchase { section, length, count })
  }

  lines.sorted_by(line => (Int(line.section), line.length))
}
