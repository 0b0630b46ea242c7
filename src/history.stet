// Writes the history of a log's layouts, one stretch of lines at a time.
import ./counts { Counts }
import ./fields { Field }
import ./guesses { Guess }
import ./layouts { Layout }
import ./scores { Fit }
import ./stamps { Stamp }
import ./translation { Translation }

// The translated lines between two changes of layout. There may be rejects among them. `log` has
// how each one fits each layout.
type Stretch {
  layout: Size,
  first_line: Int,
  last_line: Int = 0,
  counts: Counts = Counts {},  // The sum of its lines' counts.
  ambiguous_count: Int = 0,
  first_doubtful_line: Int? = none,
  times: (Stamp, Stamp)? = none,
  all_fit: List<Bool>,  // For each layout, whether every line fits it.
  log: ProofOnly<List<List<Fit>>> = proof_only([]),
}
  claim @counts.translated == @log.size
  claim every layout in 0..@all_fit.size { @all_fit[layout] == every_line_fits(@log, layout) }

spec fn every_line_fits(log: [[Fit]], layout: Int) -> Bool {
  every fits in log { (fits.get(layout) else :no) is not :no }
}

// A translated line.
pub data Entry { line_number: Int, layout: Size, time: Stamp?, fits: [Fit], counts: Counts }

fn Stretch.add(edit self, entry: Entry) {
  require entry.fits.size == @all_fit.size, entry.counts.translated == 1
  claim @log == old @log + [entry.fits]

  @last_line = entry.line_number
  @counts.add(entry.counts)
  if entry.fits.count(fit => fit is not :no) > 1 { @ambiguous_count += 1 }
  if entry.counts.doubtful > 0 and @first_doubtful_line is none {
    @first_doubtful_line = entry.line_number
  }

  if entry.time is some(time) { @times = (@times.map(times => times.0) else time, time) }
  for layout, fit in entry.fits {
    if fit is :no { @all_fit[layout] = false }
  }

  @log = proof_only(@log + [entry.fits])
}

// Returns the other layouts that all its lines fit, in declared order. If there are any, the
// stretch is uncertain.
fn Stretch.rivals(self) -> List<Int> {
  claim every layout: Int {
    result.has(layout)
      == (0 <= layout < @all_fit.size and layout != @layout and every_line_fits(@log, layout))
  }

  List
    .filled_by(@all_fit.size, layout => Int(layout))
    .filter(layout => layout != @layout and @all_fit[layout])
}

type Side = earlier | later

// Returns the side of a change whose lines would all fit the layout on the other, if there is one.
fn unforced_side(earlier: Stretch, later: Stretch) -> Side? {
  spec earlier_could_move = every_line_fits(earlier.log, later.layout)
  spec later_could_move = every_line_fits(later.log, earlier.layout)
  claim (result is none) == (not earlier_could_move and not later_could_move)
  claim if result is some(:later) { later_could_move }
  claim if result is some(:earlier) { earlier_could_move }
  claim if earlier_could_move and later_could_move {
    (result is some(:earlier)) == (earlier.log.size < later.log.size)
  }

  match (earlier.all_fit[later.layout], later.all_fit[earlier.layout]) {
    (true, true) => if earlier.counts.translated < later.counts.translated {
      :earlier
    } else {
      :later
    }
    (true, false) => :earlier
    (false, true) => :later
    (false, false) => none
  }
}

pub type History {
  translations: List<Translation>,  // One for each declared layout.
  previous: Stretch? = none,
  current: Stretch? = none,
}

pub fn History.new(translations: [Translation]) -> History { History { translations } }

fn History.layout(self, index: Int) -> read Layout { @translations[index].source }

// Notes a translated line. If it begins a stretch, the one before is described in `out`.
pub fn History.add(edit self, entry: Entry, edit totals: Counts, edit out: Text) {
  if @current is some(stretch) and stretch.layout != entry.layout {
    @end_stretch(edit totals, edit out)
    totals.changes += 1
  }

  if edit @current is some(stretch) { return stretch.add(entry) }

  all_fit = List.filled(@translations.size, true)
  var first = Stretch { layout: entry.layout, first_line: entry.line_number, all_fit }
  first.add(entry)
  @current = first
}

// Describes the stretch that's in progress, if there is one, and counts its warnings.
pub fn History.end_stretch(edit self, edit totals: Counts, edit out: Text) {
  stretch = @current.take() else return
  unforced = if @previous is some(earlier) { unforced_side(earlier, stretch) } else { none }
  rivals = stretch.rivals()
  if unforced is not none { totals.unforced += 1 }
  if not rivals.is_empty() { totals.uncertain += 1 }

  out.add("{line_range(stretch.first_line, stretch.last_line)}: {@layout(stretch.layout).name}\n")
  if @previous is some(earlier) { @describe_change(earlier, stretch, unforced, edit out) }
  describe_lines(stretch, edit out)
  @describe_doubts(stretch, rivals, edit out)
  describe_output(@translations[stretch.layout], stretch.counts, edit out)
  out.add("\n")
  @previous = stretch
}

fn History.describe_change(
  self,
  earlier: Stretch,
  later: Stretch,
  unforced: Side?,
  edit out: Text,
) {
  before = @layout(earlier.layout)
  after = @layout(later.layout)
  out.add("  changed from: {before.name}\n")
  match unforced {
    some(:earlier) => add_unforced(edit out, earlier, would_fit: after)
    some(:later) => add_unforced(edit out, later, would_fit: before)
    none => {}
  }

  add_fields(edit out, "fields added", fields_of(after, lacked_by: before))
  add_fields(edit out, "fields removed", fields_of(before, lacked_by: after))
  if not after.slots.filter_map(slot => before.find(slot.field.key)).is_sorted() {
    out.add("  fields reordered\n")
  }
}

fn describe_lines(stretch: Stretch, edit out: Text) {
  if stretch.times is some((first, last)) {
    out.add("  time: {stamps.readable(first)} to {stamps.readable(last)}\n")
  }

  out.add("  lines translated: {stretch.counts.translated.with_commas()}\n")
  if stretch.ambiguous_count > 0 {
    out.add("  lines that also fit another layout: {stretch.ambiguous_count.with_commas()}\n")
  }
}

// Warns that the lines may have been read in the wrong layout, or with their fields shifted.
fn History.describe_doubts(self, stretch: Stretch, rivals: [Int], edit out: Text) {
  if not rivals.is_empty() {
    names = rivals.map(rival => @layout(rival).name)
    out.add("  uncertain: every line also fits {names.join(" ")}\n")
  }

  if stretch.first_doubtful_line is some(line) {
    out.add("  doubtful names: {stretch.counts.doubtful.with_commas()}, first on line {line}\n")
  }
}

// Lists what a stretch's lines gained and lost as they were rewritten.
fn describe_output(translation: Translation, counts: Counts, edit out: Text) {
  source = translation.source
  target = translation.target
  (worked_out, missing) = translation.lacked_fields()
  add_fields(edit out, "worked out", worked_out)
  if counts.not_worked_out > 0 {
    out.add("  could not be worked out: {counts.not_worked_out.with_commas()}\n")
  }

  add_fields(edit out, "written as missing", missing)
  add_fields(edit out, "left out of the output", fields_of(source, lacked_by: target))

  // A time that's worked out is in UTC, so it always has a zone to lose.
  if loses_zone(source, target) or worked_out.any(field => lacks_zone(field)) {
    out.add("  zone left out of the output\n")
  }
}

pub fn History.add_guesses(self, guesses: [Guess], edit out: Text) {
  if guesses.is_empty() { return }

  out.add("guesses, where another history explains the log just as well\n")
  for guess in guesses {
    out.add("  {line_range(guess.first_line, guess.last_line)}: ")
    out.add("it has line {guess.last_line} in {@layout(guess.rival).name}\n")
  }

  out.add("\n")
}

fn line_range(first: Int, last: Int) -> Text {
  if first == last { "line {first}" } else { "lines {first}-{last}" }
}

fn add_unforced(edit out: Text, stretch: Stretch, would_fit: Layout) {
  lines = line_range(stretch.first_line, stretch.last_line)
  out.add("  unforced: {lines} would also fit {would_fit.name}\n")
}

fn fields_of(layout: Layout, lacked_by: Layout) -> List<Field> {
  layout.slots.filter(slot => lacked_by.find(slot.field.key) is none).map(slot => slot.field)
}

fn add_fields(edit out: Text, label: Str, listed: [Field]) {
  spellings = listed.map(field => field.spelling)
  if not spellings.is_empty() { out.add("  {label}: {spellings.join(" ")}\n") }
}

// True if both layouts have some time, and only the source has its zone.
fn loses_zone(source: Layout, target: Layout) -> Bool {
  source.slots.any(
    slot => slot.field.shape is :time(format)
      and format.has_zone()
      and target.find(slot.field.key) is some(at)
      and lacks_zone(target.slots[at].field)
  )
}

fn lacks_zone(field: Field) -> Bool { field.shape is :time(format) and not format.has_zone() }
