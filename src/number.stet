// Numbers, split the way that Japanese says them: in groups of four digits.

// 京 is the largest unit, so this is the first number that has no name.
pub const first_unnamed: i128 = 100_000_000_000_000_000_000

pub type Whole = i128 where 0 <= it < first_unnamed
pub type Digit = Int where 0 <= it <= 9
pub type GroupValue = Int where 0 <= it <= 9999

// 12.05 has the whole part 12, and the decimals 0 and 5. So has -12.05, since the sign is kept
// apart. That lets -0 keep its sign too.
pub data Number { whole: Whole, decimals: List<Digit> = [], is_negative: Bool = false }

// The word that follows a group: 京, 兆, 億, 万, or none after the last.
pub table Unit | value: Int {
  kei          | 10_000_000_000_000_000
  cho          | 1_000_000_000_000
  oku          | 100_000_000
  man          | 10_000
  ones         | 1
}

// The word that follows a digit in a group: 千, 百, 十, or none after the last.
pub table Place | value: Int {
  thousands     | 1000
  hundreds      | 100
  tens          | 10
  ones          | 1
}

pub fn group_at(number: Whole, unit: Unit) -> GroupValue { Int(number / unit.value % 10_000) }

pub fn digit_at(group: GroupValue, place: Place) -> Digit { group / place.value % 10 }

// Nothing is lost or added by splitting a number into groups, or a group into digits.
claim every number: Whole {
  Unit.all.sum(unit => i128(group_at(number, unit)) * unit.value) == number
}

claim every group: GroupValue {
  Place.all.sum(place => digit_at(group, place) * place.value) == group
}
