// deckframer JOB
//
// Runs the interface on the terminal, and keeps the job's folder up to date with it.
import cli
import io
import screen_io { ScreenIo }
import terminal
import extra/term_ui as ui
import ./app { App }
import ./design { Design }
import ./job { Job }
import ./plan { Plan }
import ./span_table { Figure }
import ./view

// Frames a deck as you draw it, and keeps it in the folder JOB.
data Options {
  job: cli.File,
  table_from: cli.File?,  // take another job's span table and lumber, if JOB has only samples
  export: Bool,           // just write plan.svg and lumber.txt, without opening the screen
}

Options is cli.Cli { job as "JOB", table_from as "--table-from JOB" }

const save_interval = 250ms

// How long the program has to finish after a signal such as SIGTERM.
const time_to_stop = 5s

type Failure { message: LogLine }

type State { app: App, job: Job }

fn open(options: Options) -> State {
  // Whatever the options, each figure that the user entered in the job is still there and his.
  claim if succeeds {
    (saved, shown) = (result.job.design().spans, result.app.editor.design.spans)
    every figure: Figure {
      saved.is_sample(figure)
        or (shown.length(figure) == saved.length(figure) and not shown.is_sample(figure))
    }
  }

  opened = Job.open(options.job.path()) catch e {
    fail Failure { message: "can't open the job: {e}" }
  }

  var app = App.new(opened.design())
  if options.table_from is some(folder) {
    if opened.design().spans.has_own_figure() {
      fail Failure {
        message: "this job's table has figures of your own, which --table-from would replace",
      }
    }

    other = job.read_design(folder.path()) catch e {
      fail Failure { message: "can't read the other job's table: {e}" }
    }

    app.editor.commit(Design {
      ..app.editor.design,
      spans: other.spans,
      materials: other.materials,
    })
  }

  State { app, job: opened }
}

// A save that fails is tried again until it works, and the user can go on drawing meanwhile.
fn autosave(folder: Path, edit state: State) {
  if state.job.holds(state.app.editor.design) {
    state.app.save_failure = none
  } else if ui.every("save", save_interval) {
    state.job.save(folder, state.app.editor.design) catch e { state.app.save_failure = "{e}" }
  }
}

// The deck is saved first, so that the papers in a folder are never for someone else's deck.
fn export_if_asked(folder: Path, edit state: State) {
  claim before job.export(_, _) { Job.save returned _ }

  if not replace(edit state.app.wants_export, false) { return }
  state.app.notice = "Wrote plan.svg and lumber.txt in the job's folder."
  {
    state.job.save(folder, state.app.editor.design)
    job.export(folder, Plan.new(state.app.editor.design))
  } catch e {
    state.app.notice = "Not exported: {e}"
  }
}

fn run_on_screen(folder: Path, edit state: State) -> ui.Ending {
  options = ui.Options { uses_alt: false }
  (ending, received) = terminal.full_screen(time_to_stop, screen => with ScreenIo = screen.io() {
    ui.run(edit state, options, (edit draft, edit provider) => with ui.View = edit provider {
      view.show(edit draft.app)
      export_if_asked(folder, edit draft)
      autosave(folder, edit draft)
    })
  }) catch e {
    fail Failure { message: "can't use the terminal: {e}" }
  }

  // If a signal stopped the program, it exits by that signal once main has returned.
  if received is some(signal) { Signals.exit_with_signal(signal) }
  ending
}

fn close(folder: Path, edit state: State) {
  claim before job.export(_, _) { Job.save returned _ }

  // The deck is saved, or else it's printed and quitting is a failure.
  claim Job.save returned _ or (fails and Console.print called)
  claim before Job.save(_, _, design) { design == (old state).app.editor.design }
  claim before Console.print(text) { text == job.encode((old state).app.editor.design) }

  // A change that's still under way isn't part of that deck, so the user is told.
  claim if (old state).app.editor.tool is not :idle { Log.line called }

  if state.app.editor.tool is not :idle {
    Log.line("deckframer: the last change wasn't finished, so it isn't saved")
  }

  state.job.save(folder, state.app.editor.design) catch e {
    Console.print(job.encode(state.app.editor.design))
    fail Failure { message: "can't save deck.json, so it's printed above: {e}" }
  }

  if not state.job.exists() { return }
  job.export(folder, Plan.new(state.app.editor.design)) catch e {
    fail Failure { message: "can't write the plan and the lumber list: {e}" }
  }
}

fn run(options: Options) -> u8 {
  // However the user leaves the screen, the job is closed.
  claim after run_on_screen(_, _) returned _ { close called }

  folder = options.job.path()
  var state = open(options)
  if options.export and not state.job.exists() {
    fail Failure { message: "there's no such job to export" }
  }

  ending = if options.export { ui.Ending.quit } else { run_on_screen(folder, edit state) }
  close(folder, edit state)
  match ending {
    :quit => 0
    :interrupted => 130  // as a shell reports Ctrl-C
  }
}

fn main() -> u8 {
  options = cli.read<Options>("deckframer") catch e { return cli.report(e) }
  run(options) catch failure { io.report(1, "deckframer: {failure.message}") }
}
