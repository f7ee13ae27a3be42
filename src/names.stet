// Numbers for the card types or the merchants that the rules name, since vectors can't compare
// text.

// The number of every name that no rule has. The rules can't tell those names apart.
const unnamed = 0

pub type Names { numbers: Map<Text, Size> = Map(), names: List<Text> = [] }

pub fn Names.new() -> Names { Names {} }

// Returns the name's number, and gives it one if it's new.
pub fn Names.add(edit self, name: Str) -> Size {
  if @numbers.get(name) is some(number) { return number }

  @names.push(name)
  @numbers[name] = @names.size
  @names.size
}

pub fn Names.number(self, name: Str) -> Size { @numbers.get(name) else unnamed }

// The name that `add` gave this number to.
pub fn Names.name(self, number: Int) -> Str { @names[number - 1] }

test "each name has its own number, and unknown names share another" {
  var names = Names.new()
  expect ["debit", "credit", "debit"].map(name => names.add(name)) == [1, 2, 1]
  expect ["credit", "Credit", ""].map(name => names.number(name)) == [2, unnamed, unnamed]
  expect names.name(2) == "credit"
}
