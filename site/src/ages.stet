// An age in words.
import ./game { Age }

const names: List<Text> = [
  "Newborn", "One", "Two", "Three", "Four", "Five", "Six", "Seven", "Eight", "Nine", "Ten",
  "Eleven", "Twelve", "Thirteen", "Fourteen", "Fifteen", "Sixteen", "Seventeen", "Eighteen",
]

pub fn name(age: Age) -> Str { names[age] }

pub table ordinal(birthday: Int) -> Text {
  1    => "1st"
  2    => "2nd"
  3    => "3rd"
  else => "{birthday}th"
}
