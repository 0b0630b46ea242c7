// The two passes over a log. A line's layout can depend on one that's far below it, so the first
// pass settles the history, and only the second writes anything.
import ./declarations { Declared }
import ./evidence
import ./layouts { Layout }
import ./timeline { Era, Search }
import ./translation { Translation }

pub type Survey { declared: Declared, search: Search, line_count: Int = 0 }

pub fn Survey.new(declared: Declared) -> Survey {
  Survey { declared, search: Search(declared.size) }
}

pub fn Survey.add(edit self, line: [u8]) {
  @line_count += 1
  @search.add(@line_count, evidence.weigh(evidence.read_all(@declared, line)))
}

pub type Rewriter {
  declared: Declared,
  translations: List<Translation>,
  eras: List<Era>,
  pub readonly line_count: Int = 0,
  pub readonly reject_count: Int = 0,
}

// What has been made and not yet saved.
pub data Outputs { uniform: List<u8> = [], rejects: List<u8> = [] }

// The second pass was given a line that the first can't have seen.
pub data LogChanged {}

pub fn Rewriter.new(survey: Survey, target: Layout) -> Rewriter {
  Rewriter {
    declared: survey.declared,
    translations: survey.declared.map(layout => Translation(layout, target)),
    eras: survey.search.eras(),
  }
}

// `line` is as it stands in the log, less its line feed.
pub fn Rewriter.add(edit self, line: [u8], edit outputs: Outputs) {
  @line_count += 1
  readings = evidence.read_all(@declared, line)
  if readings.all(reading => reading is :stuck(_, _)) {
    @reject_count += 1
    outputs.rejects.extend("{@line_count}\t{evidence.explain_reject(@declared, readings)}\t")
    outputs.rejects.extend(line)
    outputs.rejects.push('\n')
    return
  }

  layout = timeline.layout_at(@eras, @line_count)
  :fits(values) = readings[layout] else fail LogChanged {}
  @translations[layout].write(values, edit outputs.uniform)
  outputs.uniform.push('\n')
}
