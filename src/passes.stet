// The two passes over a log. A line's layout can depend on one that's far below it, so the first
// pass settles the history, and only the second writes anything.
import ./declarations { Declared }
import ./evidence
import ./guesses { Finder }
import ./history { Entry, History }
import ./layouts { Layout }
import ./reader
import ./timeline { Era, Search }
import ./translation { Translation }

pub type Survey { declared: Declared, search: Search, line_count: Int = 0 }

pub fn Survey.new(declared: Declared) -> Survey {
  Survey { declared, search: Search(declared.size) }
}

pub fn Survey.add(edit self, line: [u8]) {
  @line_count += 1
  @search.add(@line_count, evidence.weigh(@declared, evidence.read_all(@declared, line)))
}

pub type Rewriter {
  declared: Declared,
  translations: List<Translation>,
  eras: List<Era>,
  history: History,
  finder: Finder,
  line_count: Int = 0,
  reject_count: Int = 0,
}
  claim @translations.size == @declared.size
  claim every index in 0..@declared.size {
    identical(@translations[index].source, @declared[index])
  }

pub data Totals { translated: Int = 0, rejected: Int = 0, changes: Int = 0, guesses: Int = 0 }

// What has been made and not yet saved.
pub data Outputs { uniform: List<u8> = [], rejects: List<u8> = [], history: Text = "" }

pub fn Outputs.clear(edit self) {
  @uniform.clear()
  @rejects.clear()
  @history.clear()
}

// The second pass was given a line that the first can't have seen.
pub data LogChanged {}

pub fn Rewriter.new(survey: Survey, target: Layout) -> Rewriter {
  Rewriter {
    declared: survey.declared,
    translations: survey.declared.map(layout => Translation(layout, target)),
    eras: survey.search.eras(),
    history: History(survey.declared, target),
    finder: Finder(survey.declared.size),
  }
}

// `line` is as it stands in the log, less its line feed.
pub fn Rewriter.add(edit self, line: [u8], edit outputs: Outputs) {
  spec is_readable = evidence.read_all(old @declared, line).any(reading => reading is :fits(_))

  // A line that fits no layout goes to the rejects alone, byte for byte.
  claim if not is_readable {
    succeeds
      and outputs.uniform == old outputs.uniform
      and outputs.rejects.starts_with(old outputs.rejects)
      and outputs.rejects[old outputs.rejects.size..].ends_with(line + ['\n'])
  }

  // Any other goes to the uniform log alone.
  claim if is_readable and succeeds {
    outputs.rejects == old outputs.rejects
      and outputs.uniform.starts_with(old outputs.uniform)
      and outputs.uniform[old outputs.uniform.size..].ends_with("\n")
  }

  @line_count += 1
  readings = evidence.read_all(@declared, line)
  fit_count = readings.count(reading => reading is :fits(_))
  if fit_count == 0 {
    @reject_count += 1
    outputs.rejects.extend("{@line_count}\t{evidence.explain_reject(@declared, readings)}\t")
    outputs.rejects.extend(line)
    outputs.rejects.push('\n')
    return
  }

  layout = timeline.layout_at(@eras, @line_count)
  :fits(values) = readings[layout] else fail LogChanged {}
  @translations[layout].write(values, edit outputs.uniform)
  outputs.uniform.push('\n')

  time = reader.time_of(@declared[layout], values)
  entry = Entry { line_number: @line_count, layout, time, fits_several: fit_count > 1 }
  @history.add(entry, edit outputs.history)
  @finder.add(@line_count, evidence.weigh(@declared, readings), layout)
}

// Ends the history, after the last line.
pub fn Rewriter.finish(edit self, edit outputs: Outputs) -> Totals {
  found = @finder.guesses()
  totals = Totals {
    translated: @line_count - @reject_count,
    rejected: @reject_count,
    changes: @history.change_count,
    guesses: found.size,
  }

  @history.end_stretch(edit outputs.history)
  @history.add_guesses(found, edit outputs.history)
  outputs.history.add("{totals.summary()}\n")
  totals
}

pub fn Totals.summary(self) -> Text {
  "{@translated.with_noun("line", "lines")} translated, {@rejected.with_commas()} rejected, "
    + @changes.with_noun("change of layout", "changes of layout")
    + if @guesses > 0 { ", {@guesses.with_noun("guess", "guesses")}" } else { "" }
}
