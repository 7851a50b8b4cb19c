// The lumber that the user has chosen to build with, and the lengths that his yard sells.
import ./inches { foot }

pub table Section | label: Str {
  two_by_six      | "2x6"
  two_by_eight    | "2x8"
  two_by_ten      | "2x10"
  two_by_twelve   | "2x12"
  four_by_four    | "4x4"
  six_by_six      | "6x6"
}

pub table JoistSize | section: Section {
  two_by_six        | :two_by_six
  two_by_eight      | :two_by_eight
  two_by_ten        | :two_by_ten
  two_by_twelve     | :two_by_twelve
}

pub table Spacing | inches: Int {
  twelve          | 12
  sixteen         | 16
  twenty_four     | 24
}

pub table BeamSize | plies: Int | section: Section {
  double_eight     | 2          | :two_by_eight
  double_ten       | 2          | :two_by_ten
  double_twelve    | 2          | :two_by_twelve
  triple_eight     | 3          | :two_by_eight
  triple_ten       | 3          | :two_by_ten
  triple_twelve    | 3          | :two_by_twelve
}

pub fn BeamSize.label(self) -> Text { "{@plies}-{@section.label}" }

pub table PostSize | section: Section | width: Int {
  four_by_four     | :four_by_four    | 4
  six_by_six       | :six_by_six      | 6
}

pub const longest_post = 24 * foot

pub type PostLength = Int where 1 <= it <= longest_post

pub const stock_choices: List<Int> = [8, 10, 12, 14, 16, 18, 20, 22, 24].map(feet => feet * foot)

pub data Materials {
  joist: JoistSize = :two_by_eight,
  spacing: Spacing = :sixteen,
  beam: BeamSize = :double_ten,
  post: PostSize = :six_by_six,
  post_length: PostLength = 3 * foot,
  stock: List<Int> = [8 * foot, 10 * foot, 12 * foot, 14 * foot, 16 * foot],
}
  where stock.size > 0 and stock.all(length => stock_choices.has(length)),
    "needs a stock length, and they go from 96 to 288 inches by 24"

pub fn Materials.summary(self) -> Text {
  "{@joist.section.label} joists at {@spacing.inches}\", {@beam.label()} beams, {@post.section.label} posts"
}

pub fn Materials.longest_stock(self) -> Int { @stock.max() else panic("there's always a length") }

// Returns false, and changes nothing, if this is the only length left.
pub fn Materials.toggle_stock(edit self, length: Int) -> Bool {
  toggled = stock_choices.filter(choice => @stock.has(choice) != (choice == length))
  if toggled.is_empty() { return false }
  @stock = toggled
  true
}

test "the last stock length can't be turned off" {
  var materials = Materials { stock: [96] }
  expect not materials.toggle_stock(96)
  expect materials.toggle_stock(240) and materials.longest_stock() == 240
  expect materials.toggle_stock(96) and materials.stock == [240]
}
