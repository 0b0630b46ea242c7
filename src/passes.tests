// That each line lands in one place. The tests in features/ make the two passes by `rewrite` too.
import random
import ./declarations
import ./escapes
import ./layouts
import ./slow_reader { Plan }

// Makes the first pass over a log, and returns what makes the second.
fn after_survey(
  sources: Declared,
  lines: [Text],
  target: Layout,
  options: Options = Options {},
) -> Rewriter {
  var survey = Survey(sources)
  for line in lines { survey.add(line) }
  Rewriter(survey, target, options)
}

pub data Run { uniform: Text, rejects: Text, history: Text, totals: Counts, summary: Text }

// Makes both passes over a log.
pub fn rewrite(
  sources: Declared,
  lines: [Text],
  target: Layout,
  options: Options = Options {},
) -> Run {
  var rewriter = after_survey(sources, lines, target, options), outputs = Outputs {}
  for line in lines { rewriter.add(line, edit outputs) }
  totals = rewriter.finish(edit outputs)
  Run {
    uniform: outputs.uniform.utf8_lossy(),
    rejects: outputs.rejects.utf8_lossy(),
    history: outputs.history,
    totals,
    summary: totals.summary(options),
  }
}

const declared = declarations.parse(`
  LogFormat "%h %b" size
  LogFormat "%h %u" user
  LogFormat "%h %u %b" both
  `) catch _ {
  panic("the layouts are valid")
}

// Rewrites a log in the last of those layouts.
pub fn rewrite_small(lines: [Text]) -> Run { rewrite(declared, lines, declared[2]) }

pub fn rewritten(lines: [Text]) -> (Text, Text) {
  run = rewrite_small(lines)
  (run.uniform, run.rejects)
}

test "a reject has its number, what was wrong and the line itself" {
  expect rewritten(["a 7", "b ann x\r", ""])
    == ("a - 7\n", "2\tboth expects %b at byte 7\tb ann x\r\n3\tsize expects %h at byte 1\t\n")
}

test "what was wrong has no tab, so the line is always a reject's third column" {
  (source, explanation) = each(
    ("\t%b", `'\t' at byte 1`),
    ("%b\t%h", `'\t' at byte 2`),
    ("%\{%F\t%T}t", `%{%F\t%T}t at byte 1`),
  )
  layout = layouts.compile("tabs", source)
  expect rewrite([layout], ["1x"], layout).rejects == "1\ttabs expects {explanation}\t1x\n"
}

test "a byte-order mark and a carriage return aren't part of a field" {
  expect rewritten(["\u{feff}a ann 7\r"]) == ("a ann 7\n", "")
}

test "a line that the survey didn't see isn't read in the wrong layout" {
  var rewriter = after_survey(declared, ["a ann 7"], declared[2]), outputs = Outputs {}
  expect rewriter.add("a ann", edit outputs) fails LogChanged {}
}

table Ending | text: Str  | is_readable: Bool {
  size       | " 7"       | true
  user       | " ann"     | true
  both       | " ann 7"   | true
  windows    | " ann 7\r" | true
  nothing    | ""         | false
  too_many   | " a 7 7"   | false
  quote      | " a\"b"    | false
  zero_byte  | " a\u{0}"  | false
}

test "every line lands in one place, in order" (endings: List<Ending>) {
  var lines = List<Text>(), hosts = List<Text>(), rejects = List<(Text, Text)>()
  for index, ending in endings {
    line = "host{index}{ending.text}"
    lines.push(line)
    if ending.is_readable { hosts.push("host{index}") } else { rejects.push(("{index + 1}", line)) }
  }

  (uniform, rejected) = rewritten(lines)
  expect uniform.lines().map(line => "{line.cut(' ').0}") == hosts
  expect rejected.lines().map(line => ("{line.cut('\t').0}", "{line.cut_last('\t').1 else ""}"))
    == rejects
}

// What a line in `source` should mean once it's in `target`, field by field.
fn meaning(source: Plan, values: [List<u8>], target: Plan) -> List<List<u8>> {
  var wanted = List<List<u8>>()
  for index, part in target.parts {
    found = source.parts.find_where(other => other.placeholder.key == part.placeholder.key)
    value = found.map(at => values[at]) else "-".bytes
    wanted.push(
      if value == "-" {
        if index > 0 and target.has_attached_query(index - 1) { [] } else { value }
      } else if part.placeholder.key == "time" {
        part.placeholder.sample.bytes
      } else {
        escapes.unescape(value)
      }
    )
  }

  wanted
}

test "a drawn log is rejected and rewritten as the slow reader says" (seed: u64) {
  var rng = random.new(seed), plans = List<Plan>(), lines = List<Text>()
  for _ in 0..3 { plans.push(slow_reader.draw_allowed_plan(edit rng)) }
  for _ in 0..40 { lines.push(plans[rng.below(3)].draw_line(edit rng)) }
  target = slow_reader.draw_allowed_plan(edit rng)

  sources = plans.map(plan => layouts.compile("old", plan.source()))
  var rewriter = after_survey(sources, lines, layouts.compile("new", target.source()))
  for index, line in lines {
    var outputs = Outputs {}
    rewriter.add(line, edit outputs)
    meanings =
      plans.flat_map(plan => plan.readings(line).map(values => meaning(plan, values, target)))
    if meanings.is_empty() {
      expect outputs.uniform == []
      (number, rest) = outputs.rejects.cut('\t')
      expect number == "{index + 1}" and (try rest).cut('\t').1 == "{line}\n".bytes
    } else {
      expect outputs.rejects == []
      [values] = target.readings(try outputs.uniform.strip_suffix("\n"))
        else panic("the output should fit its layout")
      expect meanings.has(values.map(value => escapes.unescape(value)))
      for at, value in values {
        plain = escapes.unescape(value)
        if target.may_have_colons(at) and slow_reader.is_ipv6(plain) { expect value == plain }
      }
    }
  }
}
