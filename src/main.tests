// These tests run the real main on a fake terminal. Time is simulated, so waiting takes no time.
import sockets { FakeSignals }
import system { FakeDisk, FakeEnv, FakeLog, FakeStdin, FakeStdout }
import tasks
import unix { FakeTerminal }
import ./materials { BeamSize, Materials }
import ./samples { deck, plain_deck, rect, with_marked }
import ./span_table { Figure }
import ./user { design_after, own_figures, terminal_codes, unused_figures }

with Env = FakeEnv { vars: Map(), arguments: ["smith"] },
  Fs, Disk, FileInfo, FileControl = FakeDisk.new(),
  Log = FakeLog.new(),
  Signals = FakeSignals.new(),
  Stdin = FakeStdin { input: [], stays_open: true },
  Stdout, Console = FakeStdout.new(),
  Terminal = FakeTerminal.new()

const draw_deck = terminal_codes("o12↓16→\r")

fn has_logged(text: Str) -> Bool { Log.lines.any(line => line.contains(text)) }

test "q saves and quits, the terminal is put back, and the deck is there next time" {
  // If the q were lost, the program would rightly keep running.
  run_as_written()
  Stdin.after(1s, "{draw_deck}q")
  expect main() == 0 and Terminal.mode is :normal and job.read_design("smith") == deck

  Stdin.after(1s, "\t l q")
  expect main() == 0 and job.read_design("smith").held.size == 1
}

test "a boxed notch is still boxed when the job is opened again" {
  run_as_written()
  Stdin.after(1s, draw_deck + terminal_codes("10←8↑n3→3↓\rbq"))
  expect main() == 0 and job.read_design("smith") == with_marked(deck, rect(72, 48, 108, 84))
  before = smith_files()
  expect before[2].contains(
    "30 pieces: 1 ledger, 17 joists, 1 rim, 4 notch headers, 2 trimmers, 2 beams, 3 posts"
  )

  Stdin.after(1s, "q")
  expect main() == 0 and smith_files() == before
}

test "e writes the plan and the lumber list, and quitting brings them up to date" {
  run_as_written()
  Stdin.after(1s, "{draw_deck}e")
  Stdin.after(2s, terminal_codes("\t →→ q"))
  expect main() == 0 and Stdout.out.contains("Wrote plan.svg")
  expect io.read_text("smith/lumber.txt").contains("beam overhang 2'")
  expect io.read_text("smith/plan.svg").contains("beam overhang 2")
}

test "quitting a blank job leaves nothing behind" {
  run_as_written()
  Stdin.after(1s, "q")
  expect main() == 0 and not io.exists("smith")
}

test "Ctrl-C saves, but isn't a success" {
  run_as_written()
  Stdin.after(1s, "{draw_deck}\x03")
  expect main() == 130 and job.read_design("smith") == deck
}

test "the deck is saved and the terminal is put back after SIGTERM" {
  run_as_written()  // If the signal were lost, the program would rightly keep running.
  Stdin.after(900ms, draw_deck)
  Signals.after(1s, :term)
  _ = main()
  expect Terminal.mode is :normal and Signals.exit_signal == :term
  expect job.read_design("smith") == deck
}

test "a deck that can't be saved says so at once, and is printed at the end" {
  run_as_written()
  Fs.free_bytes = 0
  Stdin.after(1s, draw_deck)
  Stdin.after(2s, "q")
  expect main() == 1 and has_logged("can't save")
  expect Stdout.out.contains("NOT SAVED") and Stdout.out.contains(job.encode(deck))
}

test "a file that isn't a deck is left alone" {
  run_as_written()
  Fs.files["smith/deck.json"] = copy "shopping list".bytes
  expect main() == 1 and has_logged("can't open the job")
  expect Fs.files["smith/deck.json"] == "shopping list"
}

test "a table can be taken from another job"
    with Env = FakeEnv { vars: Map(), arguments: ["smith", "--table-from", "jones"] } {
  run_as_written()
  expect main() == 1 and has_logged("can't read the other job's table")

  var other = copy deck
  other.spans.joists[0].overhang = 7
  Fs.files["jones/deck.json"] = job.encode(other).into_bytes()
  Stdin.after(1s, "q")
  expect main() == 0 and job.read_design("smith") == Design { spans: other.spans }
}

// Saves a job with its plan and its lumber list.
fn make_job(folder: Path, design: Design) {
  var made = Job.open(folder)
  made.save(folder, design)
  job.export(folder, Plan.new(design))
}

fn smith_files() -> List<Text> {
  [
    io.read_text("smith/deck.json"),
    io.read_text("smith/plan.svg"),
    io.read_text("smith/lumber.txt"),
  ]
}

fn take_table_from_jones(exports: Bool) -> u8 {
  Env.arguments = ["smith", "--table-from", "jones"]
  if exports { Env.arguments.push("--export") } else { Stdin.after(1s, "q") }
  main()
}

test "a job that has figures of its own refuses another's table, and no file changes" {
  run_as_written()
  only_a_header = "t↓→→→→4\r"
  make_job("smith", design_after(deck, each(unused_figures, only_a_header)))
  make_job("jones", design_after(deck, own_figures))
  before = smith_files()
  expect take_table_from_jones(each(true, false)) == 1 and has_logged("figures of your own")
  expect smith_files() == before
}

test "a new job that takes a table knows which of its figures were entered" {
  run_as_written()
  make_job("jones", design_after(deck, own_figures))
  (depth, warns) = each((12, false), (10, true))
  Env.arguments = ["smith", "--table-from", "jones"]
  Stdin.after(1s, terminal_codes("o{depth}↓16→\rq"))
  expect main() == 0 and io.read_text("smith/lumber.txt").contains("sample spans") == warns
}

test "a job takes another's table and lumber just if no figure was entered in it" (
  entered: Figure?,
  is_changed: Bool,
  beam: BeamSize,
  exports: Bool,
) {
  run_as_written()
  var design = Design { ..deck, materials: Materials { beam, post_length: 60 } }
  if entered is some(figure) {
    design.spans.enter(figure, design.spans.length(figure) + if is_changed { 1 } else { 0 })
  }

  other = design_after(deck, own_figures)
  make_job("smith", design)
  make_job("jones", other)
  before = smith_files()
  code = take_table_from_jones(exports)
  if entered is none {
    expect code == 0 and job.read_design("smith") == other
    expect smith_files().all(text => not text.contains("sample"))
  } else {
    expect code == 1 and smith_files() == before
  }
}

test "it says so if there's no terminal" {
  Terminal.attached = false
  expect main() == 1 and has_logged("can't use the terminal")
}

// Runs main, while something else changes the job's folder two seconds in.
fn exit_code_despite<E>(meddle: concurrent fn() fails E) -> u8 {
  tasks.all(
    () => main(),
    () => {
      _ = tasks.sleep(2s)
      meddle() catch _ { panic("the test couldn't change the folder") }
    },
  ).0
}

test "if something replaces a deck that was saved, quitting says so and prints the deck" {
  run_as_written()
  theirs = job.encode(plain_deck(96, 96))
  Stdin.after(1s, draw_deck)
  Stdin.after(3s, each("q", "eq"))
  expect exit_code_despite(() => io.save("smith/deck.json", theirs)) == 1
  expect has_logged("can't save") and Stdout.out.contains(job.encode(deck))
  expect io.read_text("smith/deck.json") == theirs and not io.exists("smith/plan.svg")
}

test "if something deletes a deck that was saved, quitting saves it again" {
  run_as_written()
  Stdin.after(1s, draw_deck)
  Stdin.after(3s, "q")
  expect exit_code_despite(() => io.remove_tree("smith")) == 0
  expect job.read_design("smith") == deck
}

test "the deck is saved even if the terminal can't be put back" {
  run_as_written()
  Terminal.set_input_mode.answer_next(:done(:normal))
  Terminal.set_input_mode.answer_next(:failed(:other))
  Stdin.after(1s, "{draw_deck}q")
  expect main() == 0 and job.read_design("smith") == deck
}

test "a copy that only looked doesn't write its old plan over a newer one" {
  run_as_written()
  Fs.files["smith/deck.json"] = job.encode(deck).into_bytes()
  Fs.files["smith/lumber.txt"] = copy "the newer list".bytes
  Stdin.after(3s, "q")
  expect exit_code_despite(() => io.save("smith/deck.json", job.encode(plain_deck(96, 96)))) == 1
  expect io.read_text("smith/lumber.txt") == "the newer list"
}

test "a copy that opened a blank job doesn't write a blank plan over a later deck's" {
  run_as_written()
  Stdin.after(3s, each("eq", "q"))
  code = exit_code_despite(() => {
    io.make_folders("smith")
    io.save("smith/deck.json", job.encode(deck))
    io.save("smith/lumber.txt", "the other copy's list")
  })

  expect io.read_text("smith/lumber.txt") == "the other copy's list"
  expect code == 1 and has_logged("can't save") and job.read_design("smith") == deck
}

test "Ctrl-C says so if it drops an outline that wasn't finished" {
  run_as_written()
  Stdin.after(1s, terminal_codes("o12↓16→\x03"))
  expect main() == 130 and has_logged("wasn't finished") and not io.exists("smith")
}
