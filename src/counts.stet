// What a run counts, and the summary that reports it.
import ./options { Options }

// The counts of a line, a stretch or a whole log, in the order of the summary.
pub data Counts {
  translated: Int = 0,      // lines
  rejected: Int = 0,        // lines
  changes: Int = 0,         // changes of layout
  unforced: Int = 0,        // changes of layout
  uncertain: Int = 0,       // stretches
  guesses: Int = 0,         // runs of lines
  doubtful: Int = 0,        // names
  worked_out: Int = 0,      // values
  not_worked_out: Int = 0,  // values that had a rule, and came out missing
  moved: Int = 0,           // times
  left_behind: Int = 0,     // times that are written outside the zone that was asked for
}

pub fn Counts.add(edit self, other: Counts) {
  @translated += other.translated
  @rejected += other.rejected
  @changes += other.changes
  @unforced += other.unforced
  @uncertain += other.uncertain
  @guesses += other.guesses
  @doubtful += other.doubtful
  @worked_out += other.worked_out
  @not_worked_out += other.not_worked_out
  @moved += other.moved
  @left_behind += other.left_behind
}

// An option's own count is shown whenever the option was given, so that it's seen to have done
// nothing.
pub fn Counts.summary(self, options: Options) -> Text {
  phrases = [
    phrase(@translated, "line translated", "lines translated", shows_zero: true),
    phrase(@rejected, "rejected", shows_zero: true),
    phrase(@changes, "change of layout", "changes of layout", shows_zero: true),
    phrase(@unforced, "unforced"),
    phrase(@uncertain, "uncertain stretch", "uncertain stretches"),
    phrase(@guesses, "guess", "guesses"),
    phrase(@doubtful, "doubtful name", "doubtful names"),
    phrase(@worked_out, "value worked out", "values worked out", shows_zero: options.derives),
    phrase(@not_worked_out, "could not be"),
    phrase(@moved, "time moved", "times moved", shows_zero: options.zone is not none),
    phrase(@left_behind, "could not be moved"),
  ]

  phrases.filter_map(shown => shown).join(", ")
}

fn phrase(count: Int, words: Str, plural: Str? = none, shows_zero: Bool = false) -> Text? {
  if count > 0 or shows_zero { count.with_noun(words, plural else words) } else { none }
}
