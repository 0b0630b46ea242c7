// relayout LAYOUTS LOG OUT [--to LAYOUT] [--derive] [--zone ZONE]
import cli
import error
import io
import system
import ./declarations
import ./files
import ./options { Options }
import ./stamps

// Rewrites an access log whose layout has changed over time in one layout. LAYOUTS has a LogFormat
// line for each layout that LOG may be in, and the results go in the new folder OUT.
data Arguments {
  layouts: cli.File,
  log: cli.FileOrDash,
  out: cli.File,
  to: Text?,     // the layout to write, as a name or a layout string (default: the last in LAYOUTS)
  derive: Bool,  // work out the fields that a line's layout lacks from those that it has
  zone: Text?,   // move every time to this zone, such as +0000 or -0700
}

Arguments is cli.Cli {
  layouts as "LAYOUTS",
  log as "LOG",
  out as "OUT",
  to as "--to LAYOUT",
  derive as "--derive",
  zone as "--zone ZONE"
}

const some_rejected: u8 = 1
const failed: u8 = 2

fn report(exit_code: u8, message: Str) -> u8 {
  io.report(exit_code, "relayout: {system.unquoted_line(message)}")
}

fn main() -> u8 {
  arguments = cli.read<Arguments>("relayout") catch e { return cli.report(e) }
  zone = if arguments.zone is some(given) { stamps.parse_zone(given) } else { none }
  if arguments.zone is not none and zone is none {
    return report(failed, "--zone: expected +HHMM or -HHMM, up to 2359, and not -0000")
  }

  text = io.read_text(arguments.layouts.path()) catch e { return report(failed, e.unquoted()) }
  declared = declarations.parse(text) catch e {
    return report(failed, "{arguments.layouts.text()}: {e.message}")
  }

  target = declarations.choose_target(declared, arguments.to) catch e {
    return report(failed, "--to: {e.message}")
  }

  (log, out) = (arguments.log.path(), arguments.out.path())
  options = Options { derives: arguments.derive, zone }
  totals = files.translate(declared, target, options, log, out) catch e {
    return report(failed, match e {
      io.Error(problem) => problem.unquoted()
      error.Error(problem) => "{arguments.out.text()}: {problem}"
    })
  }

  report(if totals.rejected > 0 { some_rejected } else { 0 }, totals.summary(options))
}
