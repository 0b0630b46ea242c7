// Writes the history of a log's layouts, one stretch of lines at a time.
import ./guesses { Guess }
import ./layouts { Layout }
import ./stamps { Stamp }

// The translated lines between two changes of layout. There may be rejects among them.
type Stretch {
  layout: Size,
  first_line: Int,
  last_line: Int,
  line_count: Int = 0,
  ambiguous_count: Int = 0,
  times: (Stamp, Stamp)? = none,
}

pub data Entry { line_number: Int, layout: Size, time: Stamp?, fits_several: Bool }

pub type History {
  declared: List<Layout>,
  target: Layout,
  previous_layout: Size? = none,
  current: Stretch? = none,
  pub readonly change_count: Int = 0,
}

pub fn History.new(declared: [Layout], target: Layout) -> History { History { declared, target } }

// Notes a translated line. If it begins a stretch, the one before is described in `out`.
pub fn History.add(edit self, entry: Entry, edit out: Text) {
  if @current is some(stretch) and stretch.layout != entry.layout {
    @end_stretch(edit out)
    @change_count += 1
  }

  var stretch = @current
    else Stretch { layout: entry.layout, first_line: entry.line_number, last_line: 0 }
  stretch.last_line = entry.line_number
  stretch.line_count += 1
  if entry.fits_several { stretch.ambiguous_count += 1 }
  if entry.time is some(time) {
    stretch.times = (stretch.times.map(times => times.0) else time, time)
  }

  @current = stretch
}

// Describes the stretch that's in progress, if there is one.
pub fn History.end_stretch(edit self, edit out: Text) {
  stretch = @current.take() else return
  layout = @declared[stretch.layout]
  out.add("{line_range(stretch.first_line, stretch.last_line)}: {layout.name}\n")
  if @previous_layout is some(index) {
    previous = @declared[index]
    out.add("  changed from: {previous.name}\n")
    add_fields(edit out, "fields added", layout, lacked_by: previous)
    add_fields(edit out, "fields removed", previous, lacked_by: layout)
    if not layout.slots.filter_map(slot => previous.find(slot.field)).is_sorted() {
      out.add("  fields reordered\n")
    }
  }

  if stretch.times is some((first, last)) {
    out.add("  time: {stamps.readable(first)} to {stamps.readable(last)}\n")
  }

  out.add("  lines translated: {stretch.line_count.with_commas()}\n")
  if stretch.ambiguous_count > 0 {
    out.add("  lines that also fit another layout: {stretch.ambiguous_count.with_commas()}\n")
  }

  add_fields(edit out, "written as missing", @target, lacked_by: layout)
  add_fields(edit out, "left out of the output", layout, lacked_by: @target)
  out.add("\n")
  @previous_layout = stretch.layout
}

pub fn History.add_guesses(self, guesses: [Guess], edit out: Text) {
  if guesses.is_empty() { return }

  out.add("guesses, where another history explains the log just as well\n")
  for guess in guesses {
    out.add("  {line_range(guess.first_line, guess.last_line)}: ")
    out.add("it has line {guess.last_line} in {@declared[guess.rival].name}\n")
  }

  out.add("\n")
}

fn line_range(first: Int, last: Int) -> Text {
  if first == last { "line {first}" } else { "lines {first}-{last}" }
}

fn add_fields(edit out: Text, label: Str, layout: Layout, lacked_by: Layout) {
  spellings =
    layout.slots.filter(slot => lacked_by.find(slot.field) is none).map(slot => slot.field.spelling)
  if not spellings.is_empty() { out.add("  {label}: {spellings.join(" ")}\n") }
}
