// Finds the best history of a log in one pass, as the Viterbi algorithm does. It keeps only the
// changes of the histories that have been in the lead, so a long log takes no more memory.
import ./scores { Fit, Scores }

// A layout that's in force from this line until the next era begins.
pub data Era { layout: Size, first_line: Int }

// An era, and the position in `Search.kept` of the one before it.
type Link { era: Era, before: Size? }

// The last era of a history that's still in the running, and where it's kept, if it is.
type Tip { link: Link, kept_at: Size? = none }

pub type Search { scores: Scores, tips: List<Tip>, kept: List<Link> = [] }

pub fn Search.new(layout_count: Size) -> Search {
  Search {
    scores: Scores(layout_count),
    tips: List.filled_by(layout_count, layout => tip(layout, 1, none)),
  }
}

fn tip(layout: Size, first_line: Int, before: Size?) -> Tip {
  Tip { link: Link { era: Era { layout, first_line }, before } }
}

// A line that fits no layout says nothing about its neighbors.
pub fn Search.add(edit self, line_number: Int, fits: [Fit]) {
  if fits.all(fit => fit is :no) { return }

  before = @keep(@scores.leader().0)
  for layout, route in @scores.add(fits) {
    // On a tie the later change wins, so a layout stays in force until the lines tell against it.
    if route is :change | :either { @tips[layout] = tip(layout, line_number, before) }
  }
}

fn Search.keep(edit self, layout: Size) -> Size {
  if @tips[layout].kept_at is some(position) { return position }
  @kept.push(@tips[layout].link)
  @tips[layout].kept_at = @kept.size - 1
  @kept.size - 1
}

// Returns the best history's eras in order. The first begins on line 1.
pub fn Search.eras(self) -> List<Era> {
  var link = @tips[@scores.leader().0].link
  var eras: List<Era> = [link.era]
  while link.before is some(position) {
    link = @kept[position]
    eras.push(link.era)
  }

  eras.reverse()
  eras
}

// Returns the layout that's in force on a line.
pub fn layout_at(eras: [Era], line_number: Int) -> Size {
  eras[eras.partition_point(era => era.first_line <= line_number) - 1].layout
}
