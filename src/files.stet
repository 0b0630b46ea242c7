// Runs the passes over a log file, and saves the results in a new folder, whole or not at all.
import file_changes { Spool }
import file_trees { TreeWriter }
import io
import system
import ./declarations { Declared }
import ./layouts { Layout }
import ./passes { LogChanged, Outputs, Rewriter, Survey }

pub data Totals { lines: Int = 0, rejected: Int = 0 }

// Anything larger waits in a temporary file.
const max_spooled_in_memory = 1 << 24

const folder_options = system.TreeOptions { max_total_bytes: Size.largest(), mode: 0o666 }

pub fn translate(declared: Declared, target: Layout, log_path: Path, out: Path) -> Totals {
  log = io.open(log_path)
  var totals = Totals {}
  file_trees.save_tree_with(out, folder_options, (edit folder) => log.fail_if_changed(() => {
    var survey = Survey(declared)
    for_each_line(log, line => survey.add(line))

    var rewriter = Rewriter(survey, target)
    add_logs(edit folder, log, edit rewriter)
    totals = Totals { lines: rewriter.line_count, rejected: rewriter.reject_count }
  }))

  totals
}

// Unlike `each_line`, this keeps carriage returns, so that a reject is saved byte for byte.
fn for_each_line<E>(log: io.File, handle: fn([u8]) fails E) {
  var reader = log.reader()
  while reader.read_until('\n') is some(line) { handle(line) }
}

// The folder takes one file at a time, so the rejects wait until the uniform log is done.
fn add_logs(edit folder: TreeWriter, log: io.File, edit rewriter: Rewriter) {
  file_changes.spool_with(io.temp_folder(), max_spooled_in_memory, (edit rejects) => {
    var outputs = Outputs {}
    folder.add_file("uniform.log", add => for_each_line(log, line => {
      rewriter.add(line, edit outputs) catch LogChanged(_) { fail log.error(:changed) }
      add(outputs.uniform)
      rejects.add(outputs.rejects)
      outputs.uniform.clear()
      outputs.rejects.clear()
    }))

    add_spooled(edit folder, "rejects.log", edit rejects)
  })
}

fn add_spooled(edit folder: TreeWriter, name: Str, edit spool: Spool) {
  var at: Size = 0
  folder.add_file(name, add => {
    while spool.next(edit at) is some(chunk) { add(chunk) }
  })
}
