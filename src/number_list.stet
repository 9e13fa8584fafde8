// Reads and writes an option that lists numbers, such as 20,20,18.5.
import ./units { Tenths }

// Returns none if any part isn't a number, or if `check` refuses it.
pub fn read<T: Plain>(text: Str, check: fn(Tenths) -> T?) -> List<T>? {
  var numbers = List<T>()
  for part in text.split(',') { numbers.push(try check(try Tenths.read(part))) }
  numbers
}

pub fn write(numbers: [Tenths]) -> Text {
  numbers.map(number => number.text().without_trailing_zeros()).join(",")
}
