// Why a time reads back. As its parts are read, the dial shows a time just when the text so far is
// the start of that time.
part of stamps

spec fn Dial.shows(self, part: Part, stamp: Stamp) -> Bool {
  match part {
    :year => @year == stamp.date.year
    :month | :month_name => @month == stamp.date.month
    :day => @day == stamp.date.day
    :hour => @hour == stamp.hour
    :minute => @minute == stamp.minute
    :second => @second == stamp.second
    :zone => @zone == stamp.zone
    :literal(_) => true
  }
}

spec fn Dial.shows_all(self, parts: [Part], stamp: Stamp) -> Bool {
  every part in parts { @shows(part, stamp) }
}

// True if the dials differ in this part at most.
spec fn Dial.differs_only_in(self, part: Part, other: Dial) -> Bool {
  (part is :year or @year == other.year)
    and (part is :month | :month_name or @month == other.month)
    and (part is :day or @day == other.day)
    and (part is :hour or @hour == other.hour)
    and (part is :minute or @minute == other.minute)
    and (part is :second or @second == other.second)
    and (part is :zone or @zone == other.zone)
}

proof fn whole_dial(parts: [Part], dial: Dial) {
  require has_each_part_once(parts)
  claim every stamp: Stamp {
    if dial.shows_all(parts, stamp) {
      dial.year == stamp.date.year
        and dial.month == stamp.date.month
        and dial.day == stamp.date.day
        and dial.hour == stamp.hour
        and dial.minute == stamp.minute
        and dial.second == stamp.second
        and (not parts.has(:zone) or dial.zone == stamp.zone)
    }
  }
}

proof fn size_is_fixed(parts: [Part], stamp: Stamp) {
  claim spelled_parts(parts, stamp).size == parts.sum(part => width(part))
}

proof fn part_has_its_place(parts: [Part], index: Int, text: [u8]) {
  require 0 <= index < parts.size

  spec at = parts[..index].sum(part => width(part))
  spec end = at + width(parts[index])
  claim every stamp: Stamp {
    if text.starts_with(spelled_parts(parts, stamp)) {
      end <= text.size and text[at..end] == spelled_part(parts[index], stamp)
    }
  } by {
    size_is_fixed(parts[..index], stamp)
  }
}

proof fn counted_once(parts: [Part], index: Int, is_wanted: fn(Part) -> Bool) {
  require 0 <= index < parts.size, parts.count(is_wanted) <= 1
  claim if is_wanted(parts[index]) {
    every seen in parts[..index] { not is_wanted(seen) }
  }
}

proof fn part_is_new(parts: [Part], index: Int) {
  require has_each_part_once(parts), 0 <= index < parts.size

  spec part = parts[index]
  claim every seen in parts[..index] {
    seen is :literal(_)
      or (seen != part and not (seen is :month | :month_name and part is :month | :month_name))
  }

  counted_once(parts, index, each => each is :year)
  counted_once(parts, index, each => each is :month | :month_name)
}

proof fn one_more_part(parts: [Part], index: Int, before: Dial, dial: Dial, text: [u8]) {
  require has_each_part_once(parts), 0 <= index < parts.size

  spec part = parts[index]
  spec at = parts[..index].sum(seen => width(seen))
  spec end = at + width(part)

  require 0 <= at and end <= text.size, dial.differs_only_in(part, before)
  require every stamp: Stamp {
    dial.shows(part, stamp) == (text[at..end] == spelled_part(part, stamp))
  }

  require every stamp: Stamp {
    before.shows_all(parts[..index], stamp) == (text[..at] == spelled_parts(parts[..index], stamp))
  }

  claim every stamp: Stamp {
    dial.shows_all(parts[..index + 1], stamp)
      == (text[..end] == spelled_parts(parts[..index + 1], stamp))
  } by {
    part_is_new(parts, index)
  }
}

proof fn month_names_differ() {
  claim every a in 1..=12 {
    every b in 1..=12 { a == b or month_name(a) != month_name(b) }
  }
}

proof fn parts_are_on_one_line(parts: [Part], stamp: Stamp) {
  require every part in parts { part is not :literal('\n' | '\r') }
  claim is_one_line(spelled_parts(parts, stamp))

  if parts.size > 0 { parts_are_on_one_line(parts[1..], stamp) }
}
