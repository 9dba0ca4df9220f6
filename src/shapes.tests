test "a width counts characters and not bytes" {
  expect Shape.text(3).allows("żół") and not Shape.text(3).allows("żółw")
}

test "numbers are plain decimals" {
  expect Shape.number(6).allows(each("0", "007", "-12.50", "123456"))
  expect not Shape.number(6)
    .allows(each("-", "1.", ".5", "+1", "1e3", "1,0", " 1", "--1", "1234567"))
}

test "dates are real days" {
  expect Shape.date.allows(each("2028-02-29", "0001-01-01", "9999-12-31"))
  expect not Shape.date.allows(each("2027-02-29", "2027-1-9", "20270109", "2027-01-09 "))
}

test "flags are Y or N" {
  expect Shape.flag.allows(each("Y", "N")) and not Shape.flag.allows(each("y", "1", "YN"))
}

test "every shape allows a blank" (shape: Shape) { expect shape.allows("") }

test "a text column carries any field that is narrow enough, and others only their own type" {
  expect Shape.text(10).can_carry(each(:text(10), :number(10), :date, :flag))
  expect not Shape.text(9).can_carry(each(:text(10), :number(10), :date))
  expect Shape.number(12).can_carry(:number(12)) and Shape.date.can_carry(:date)
  expect not Shape.number(12).can_carry(each(:number(13), :text(1), :date, :flag))
  expect not Shape.date.can_carry(each(:text(1), :number(1), :flag))
}

test "a shape is written as its type and its width" (shape: Shape) {
  expect Shape.of(shape.type_name(), shape.declared_width()) == shape
  expect Shape.of(:text, none) is none and Shape.of(:date, 10) is none
}
