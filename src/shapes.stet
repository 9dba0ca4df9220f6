// The types of fields and columns: which values each allows, and which column can carry which
// field.
import json { Json }
import time

pub type Width = Int where it >= 1

// A width counts characters. A number's includes its sign and its point.
pub type Shape = text(Width) | number(Width) | date | flag

// A shape as the files spell it, where the width is a member of its own.
pub type TypeName = text | number | date | flag
pub TypeName is Json

pub fn TypeName.has_width(self) -> Bool { self is :text | :number }

const date_width = 10  // As in 2027-01-09.

// Returns none unless text and numbers have a width, and dates and flags don't.
pub table Shape.of(type_name: TypeName, width: Width?) -> Shape? {
  :text   | some(size) => :text(size)
  :number | some(size) => :number(size)
  :date   | none       => :date
  :flag   | none       => :flag
  _       | _          => none
}

pub fn Shape.type_name(self) -> TypeName {
  match self {
    :text(_) => :text
    :number(_) => :number
    :date => :date
    :flag => :flag
  }
}

pub fn Shape.declared_width(self) -> Width? {
  match self {
    :text(width) | :number(width) => width
    :date | :flag => none
  }
}

// The most characters that a value can have.
pub fn Shape.width(self) -> Width {
  match self {
    :text(width) | :number(width) => width
    :date => date_width
    :flag => 1
  }
}

pub fn Shape.describe(self) -> Text {
  if @declared_width() is some(width) { "{@type_name()}({width})" } else { "{@type_name()}" }
}

// Whether a column of this shape can hold every value of the field.
pub fn Shape.can_carry(self, field: Shape) -> Bool {
  @takes_type_of(field) and field.width() <= @width()
}

pub fn Shape.takes_type_of(self, field: Shape) -> Bool {
  self is :text(_) or @type_name() == field.type_name()
}

// Ranks columns, lowest first. A position is for good once it's published, so a field prefers the
// column that other fields are least likely to need: one that isn't text, and then the narrowest.
pub fn Shape.scarcity(self) -> (Bool, Int) { (self is :text(_), @width()) }

// Every shape allows a blank.
pub fn Shape.allows(self, value: Str) -> Bool {
  if value.is_empty() { return true }
  if value.char_count() > @width() { return false }
  match self {
    :text(_) => true
    :number(_) => is_number(value)
    :date => value.size == date_width and time.Date.read(value) is not none
    :flag => value == "Y" or value == "N"
  }
}

fn is_number(value: Str) -> Bool {
  (whole, fraction) = value.trim_prefix("-").cut('.')
  is_digits(whole) and (if fraction is some(digits) { is_digits(digits) } else { true })
}

fn is_digits(text: Str) -> Bool {
  not text.is_empty() and text.bytes.all(byte => byte.is_digit())
}

// A column never has to cut or refuse a value of a field that it can carry.
pub proof fn carries_every_value(column: Shape, field: Shape, value: Str) {
  claim if column.can_carry(field) and field.allows(value) { column.allows(value) }
}
