// A segment's hidden pictures, as the manifest keeps them.
//
// Every command reads the manifest, and usually few pictures are hidden. So those are just listed,
// until a bit for each picture would be smaller. Either way, the room that they take depends only
// on how many there are, so renumbering can't make it larger.

import bytes { Bytes }
import ./marks { Marks }
import ./postings { Number }

pub type Hidden { pub readonly size: Size, form: Form }

// A list has four bytes for each number, in ascending order.
type Form = listed(List<u8>) | marked(Marks)

pub Hidden is Bytes
pub Hidden is Equal

pub fn Hidden.new(size: Size) -> Hidden { Hidden { size, form: :listed([]) } }

// Keeps a bit for each picture, as the first version of the manifest always did.
pub fn Hidden.marked(take marks: Marks) -> Hidden {
  claim result.size == old marks.size

  Hidden { size: marks.size, form: :marked(marks) }
}

pub fn Hidden.of(take marks: Marks) -> Hidden {
  if is_few(marks.count(), marks.size) {
    listing(marks.numbers(), marks.size)
  } else {
    Hidden.marked(marks)
  }
}

fn is_few(count: Int, size: Size) -> Bool { count == 0 or count < size / 32 }

fn listing(numbers: [Number], size: Size) -> Hidden {
  var list = List<u8>()
  list.put_le32s(numbers, number => number)
  Hidden { size, form: :listed(list) }
}

pub fn Hidden.count(self) -> Int {
  match @form {
    :listed(list) => list.size / 4
    :marked(marks) => marks.count()
  }
}

// Returns the hidden numbers in ascending order.
pub fn Hidden.numbers(self) -> List<Number> {
  match @form {
    :listed(list) => list.load_le32s(number => number)
    :marked(marks) => marks.numbers()
  }
}

pub fn Hidden.marks(self) -> Marks {
  if @form is :marked(marks) { return marks }
  var marks = Marks.new(@size)
  for number in @numbers() { marks.set(number, true) }
  marks
}

// Hides the ascending numbers, or shows them again.
pub fn Hidden.set(edit self, numbers: [Number], is_hidden: Bool) {
  claim @size == old @size

  if numbers.is_empty() { return }
  if @form is :listed(_) and is_few(@count() + numbers.size, @size) {
    var others = @numbers()
    others.truncate(remove_all(edit others, numbers.size, at => numbers[at]))
    @form = listing(if is_hidden { (others + numbers).sorted() } else { others }, @size).form
  } else {
    var marks = @marks()
    for number in numbers { marks.set(number, is_hidden) }
    @form = Hidden.of(marks).form
  }
}

// Moves the visible ones of the ascending numbers to the front, and returns how many there are.
pub fn Hidden.keep_visible(self, edit numbers: [Number]) -> Size {
  match @form {
    :listed(list) => remove_all(edit numbers, list.size / 4, at => list.load_le32(4 * at))
    :marked(marks) => {
      var kept = 0
      for at in 0..numbers.size {
        number = numbers[at]
        numbers[kept] = number
        kept += Int(not marks.has(number))
      }

      kept
    }
  }
}

// Closes up `numbers` without the `count` others, and returns how many are left. Both ascend, and
// each leaps ahead to the other, so the shorter one sets the number of steps.
inline fn remove_all(edit numbers: [Number], count: Size, other_at: fn(Int) -> Number) -> Size {
  var at = 0, kept = 0, other = 0
  while at < numbers.size {
    var end = count
    while other < end {
      middle = (other + end) / 2
      if other_at(middle) < numbers[at] { other = middle + 1 } else { end = middle }
    }

    var run = numbers.size - at
    if other < count {
      run = numbers[at..].partition_point(number => number < other_at(other))
    }

    if kept < at { numbers.copy_items(at, kept, run) }
    (at, kept) = (at + max(run, 1), kept + run)
  }

  kept
}
