// The lumber list in words: what to buy, and what to saw from each board.
import ./inches
import ./lumber { Board }
import ./members { Member, Role }
import ./plan { Plan }

pub const sample_warning =
  "Framed to the program's sample spans. Enter your own table before you build."

pub fn lines(plan: Plan) -> List<Text> {
  if plan.members.is_empty() { return ["There's no deck yet, so there's nothing to buy."] }
  var text: List<Text> = [
    "LUMBER LIST",
    plan.design.materials.summary(),
    member_counts(plan.members),
  ]
  if plan.uses_sample() { text.push(sample_warning) }

  text
    + section("PROBLEMS", plan.findings().map(finding => "  {finding.text}"))
    + section("BUY", plan.lumber.purchases().map(line => line.label()))
    + section("SPECIAL ORDER", plan.lumber.special_orders.map(member => special_order(member)))
    + section("CUT", plan.lumber.boards.map(board => board_cuts(board)))
}

fn section(title: Str, body: List<Text>) -> List<Text> {
  heading: List<Text> = ["", title]
  if body.is_empty() { [] } else { heading + body }
}

fn member_counts(members: [Member]) -> Text {
  counts = Role.all.filter_map(role => {
    count = members.count(member => member.role == role)
    if count == 0 { none } else { count.with_noun(role.label, "{role.label}s") }
  })

  "{members.size.with_commas()} pieces: {counts.join(", ")}"
}

fn special_order(member: Member) -> Text {
  "  {member.section.label} x {inches.show(member.length)}  {member.mark()}"
}

fn board_cuts(board: Board) -> Text {
  cuts = board.cuts.map(cut => "{cut.mark()} {inches.show(cut.length)}")
  "  {board.section.label} x {inches.show(board.length)}".pad_end(15) + cuts.join(", ")
}
