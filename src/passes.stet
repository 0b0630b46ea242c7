// The two passes over a log. A line's layout can depend on one that's far below it, so the first
// pass settles the history, and only the second writes anything.
import ./counts { Counts }
import ./declarations { Declared }
import ./doubts
import ./escapes { is_one_line }
import ./evidence
import ./guesses { Finder }
import ./history { Entry, History }
import ./layouts { Layout }
import ./options { Options }
import ./reader
import ./timeline { Era, Search }
import ./translation { Translation }

pub type Survey { declared: Declared, search: Search, line_count: Int = 0 }
  claim @line_count >= 0 and every number in @search.numbers { number <= @line_count }

pub fn Survey.new(declared: Declared) -> Survey {
  claim identical(result.declared, declared),
    result.line_count == 0,
    result.search.numbers.size == 0

  Survey { declared, search: Search(declared.size) }
}

pub fn Survey.add(edit self, line: [u8]) {
  spec readings = evidence.read_all(old @declared, line)
  claim @line_count == old @line_count + 1, identical(@declared, old @declared)

  // The search is given every line that fits some layout, under its own number, and no other.
  claim if readings.any(reading => reading is :fits(_)) {
    @search.numbers == old @search.numbers + [@line_count]
      and @search.scores.log == old @search.scores.log + [evidence.weigh(@declared, readings)]
  } else {
    identical(@search, old @search)
  }

  @line_count += 1
  @search.add(@line_count, evidence.weigh(@declared, evidence.read_all(@declared, line)))
}

pub type Rewriter {
  declared: Declared,
  target: ProofOnly<Layout>,
  options: Options,
  translations: List<Translation>,
  eras: List<Era>,
  history: History,
  finder: Finder,
  line_count: Int = 0,
  totals: Counts = Counts {},
}
  claim @translations.size == @declared.size
  claim every each in @translations { identical(each.target, @target) and each.options == @options }
  claim every index in 0..@declared.size {
    identical(@translations[index].source, @declared[index])
  }

// What has been made and not yet saved.
pub data Outputs { uniform: List<u8> = [], rejects: List<u8> = [], history: Text = "" }

pub fn Outputs.clear(edit self) {
  @uniform.clear()
  @rejects.clear()
  @history.clear()
}

// The second pass was given a line that the first can't have seen.
pub data LogChanged {}

pub fn Rewriter.new(survey: Survey, target: Layout, options: Options = Options {}) -> Rewriter {
  claim identical(result.declared, survey.declared), identical(result.target, target)
  claim result.options == options
  claim result.line_count == 0, result.totals == Counts {}, result.eras == survey.search.eras()

  translations = survey.declared.map(layout => Translation(layout, target, options))
  Rewriter {
    declared: survey.declared,
    target: proof_only(target),
    options,
    translations,
    eras: survey.search.eras(),
    history: History(translations),
    finder: Finder(survey.declared.size),
  }
}

// `line` is as it stands in the log, less its line feed.
pub fn Rewriter.add(edit self, line: [u8], edit outputs: Outputs) {
  spec all_readings = evidence.read_all(old @declared, line)
  spec is_readable = all_readings.any(reading => reading is :fits(_))
  spec number = old @line_count + 1
  claim @line_count == number
  claim @totals.rejected == old @totals.rejected + if is_readable { 0 } else { 1 }
  claim if succeeds {
    @totals.translated == old @totals.translated + if is_readable { 1 } else { 0 }
  }

  claim identical(@declared, old @declared), identical(@target, old @target), @eras == old @eras
  claim @options == old @options

  // A line that fits no layout goes to the rejects alone, once and byte for byte.
  claim if not is_readable {
    succeeds
      and outputs.uniform == old outputs.uniform
      and outputs.rejects
        == old outputs.rejects
          + "{@line_count}\t{evidence.explain_reject(@declared, all_readings)}\t".bytes
          + line
          + ['\n']
  }

  // Any other goes to the uniform log alone, as one line. It was read in the layout that the
  // history gives it, and what's written reads back with its values.
  claim if is_readable and succeeds {
    spec chosen = timeline.layout_at(@eras, @line_count)
    spec added = outputs.uniform[old outputs.uniform.size..outputs.uniform.size - 1]
    outputs.rejects == old outputs.rejects
      and outputs.uniform.size > old outputs.uniform.size
      and outputs.uniform == old outputs.uniform + added + ['\n']
      and is_one_line(added)
      and all_readings[chosen] is :fits(values)
      and reader.read_line(@target, added) is :fits(new_values)
      and new_values == translation.rewritten(@declared[chosen], values, @target, @options)
  }

  // It only fails if the history has the line in a layout that it doesn't fit, and adds nothing.
  claim if fails {
    all_readings[timeline.layout_at(@eras, @line_count)] is not :fits(_) and outputs == old outputs
  }

  @line_count += 1
  readings = evidence.read_all(@declared, line)
  if not readings.any(reading => reading is :fits(_)) {
    @totals.rejected += 1
    outputs.rejects.extend("{@line_count}\t{evidence.explain_reject(@declared, readings)}\t")
    outputs.rejects.extend(line)
    outputs.rejects.push('\n')
    return
  }

  layout = timeline.layout_at(@eras, @line_count)
  :fits(values) = readings[layout] else fail LogChanged {}
  var counts = @translations[layout].write(values, edit outputs.uniform)
  outputs.uniform.push('\n')
  counts.doubtful = doubts.count(@declared[layout], values)
  @totals.add(counts)

  time = reader.time_of(@declared[layout], values)
  fits = evidence.weigh(@declared, readings)
  entry = Entry { line_number: @line_count, layout, time, fits, counts }
  @history.add(entry, edit @totals, edit outputs.history)
  @finder.add(@line_count, fits, layout)
}

// Ends the history, after the last line.
pub fn Rewriter.finish(edit self, edit outputs: Outputs) -> Counts {
  @history.end_stretch(edit @totals, edit outputs.history)
  found = @finder.guesses()
  @totals.guesses = found.size
  @history.add_guesses(found, edit outputs.history)
  outputs.history.add("{@totals.summary(@options)}\n")
  @totals
}
