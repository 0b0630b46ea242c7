// Runs the passes over a log file, and saves the results in a new folder, whole or not at all.
import file_changes { Spool }
import file_trees { TreeWriter }
import io
import system
import ./counts { Counts }
import ./declarations { Declared }
import ./layouts { Layout }
import ./options { Options }
import ./passes { LogChanged, Outputs, Rewriter, Survey }

// Anything larger waits in a temporary file.
const max_spooled_in_memory = 1 << 24

const folder_options = system.TreeOptions { max_total_bytes: Size.largest(), mode: 0o666 }

// Reads standard input if there's no `log_path`.
pub fn translate(
  declared: Declared,
  target: Layout,
  options: Options,
  log_path: Path?,
  out: Path,
) -> Counts {
  log = open_to_read_twice(log_path)
  var totals = Counts {}
  file_trees.save_tree_with(out, folder_options, (edit folder) => log.fail_if_changed(() => {
    var survey = Survey(declared)
    for_each_line(log, line => survey.add(line))

    totals = add_results(edit folder, log, Rewriter(survey, target, options))
  }))

  totals
}

// A pipe can only be read once, so it's copied to a temporary file.
fn open_to_read_twice(path: Path?) -> io.File {
  if path is some(named) and io.stat(named)?.kind == :file { return io.open(named) }

  var input = io.reader_or_stdin(path)
  temporary = file_changes.create_unnamed(io.temp_folder())
  while input.next() is some(chunk) { temporary.add(chunk) }
  temporary
}

// Unlike `each_line`, this keeps carriage returns, so that a reject is saved byte for byte.
fn for_each_line<E>(log: io.File, handle: fn([u8]) fails E) {
  var reader = log.reader()
  while reader.read_until('\n') is some(line) { handle(line) }
}

// The folder takes one file at a time, so the other two wait until the uniform log is done.
fn add_results(edit folder: TreeWriter, log: io.File, take rewriter: Rewriter) -> Counts {
  with_spool((edit rejects) => with_spool((edit history) => {
    var outputs = Outputs {}
    folder.add_file("uniform.log", add => for_each_line(log, line => {
      rewriter.add(line, edit outputs) catch LogChanged(_) { fail log.error(:changed) }
      add(outputs.uniform)
      rejects.add(outputs.rejects)
      history.add(outputs.history)
      outputs.clear()
    }))

    totals = rewriter.finish(edit outputs)
    history.add(outputs.history)
    add_spooled(edit folder, "rejects.log", edit rejects)
    add_spooled(edit folder, "history.txt", edit history)
    totals
  }))
}

fn with_spool<T: Owned, E>(work: fn(edit Spool) -> T fails E) -> T {
  file_changes.spool_with(io.temp_folder(), max_spooled_in_memory, work)
}

fn add_spooled(edit folder: TreeWriter, name: Str, edit spool: Spool) {
  var at: Size = 0
  folder.add_file(name, add => {
    while spool.next(edit at) is some(chunk) { add(chunk) }
  })
}
