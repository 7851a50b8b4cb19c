// A job is a folder that holds one deck, with its plan and its lumber list.
import io
import json
import ./design { Design }
import ./plan { Plan }
import ./report
import ./svg_plan

fn deck_file(folder: Path) -> Path { "{folder}/deck.json" }

pub type Job {
  saved: Design = Design {},
  // What the file may hold if nobody else has written it. There's more than one after a save has
  // failed, since that save may still have taken effect.
  own_contents: List<List<u8>> = [],
  has_failed_save: Bool = false,
}

// A job that doesn't exist yet is a blank one. Nothing is made until there's something to save.
pub fn Job.open(folder: Path) -> Job {
  contents = io.read(deck_file(folder)) catch io.Error { reason: :missing, .. } { return Job {} }
  Job { saved: json.decode_saved<Design>(contents), own_contents: [contents] }
}

pub fn Job.exists(self) -> Bool { not @own_contents.is_empty() }

pub fn Job.design(self) -> Design { @saved }

// Unlike `Job.open`, this fails if there's no such job.
pub fn read_design(folder: Path) -> Design { json.decode_saved<Design>(io.read(deck_file(folder))) }

pub fn encode(design: Design) -> Text { json.pretty(json.encode(design)) + "\n" }

pub fn Job.holds(self, design: Design) -> Bool { design == @saved and not @has_failed_save }

// `holds` goes by what was last saved, but something may have made, replaced or deleted the file
// since.
fn Job.is_intact(self, folder: Path) -> Bool {
  found = io.read(deck_file(folder)) catch io.Error { reason: :missing, .. } {
    return not @exists()
  }

  @own_contents.has(found)
}

// Fails with `changed`, and leaves the file alone, if someone else has written it.
pub fn Job.save(edit self, folder: Path, design: Design) {
  // It never succeeds from memory alone.
  claim if succeeds { io.read called or io.update returned _ }

  if @holds(design) and @is_intact(folder) { return }
  contents = encode(design).into_bytes()
  @own_contents.push_unique(contents)
  @has_failed_save = true

  io.make_folders(folder)
  io.update(deck_file(folder), wait: 2s, found => {
    if found is some(bytes) and not @own_contents.any(own => own == bytes) {
      fail io.error(deck_file(folder), :changed)
    }

    contents
  })

  self = Job { saved: design, own_contents: [contents] }
}

pub fn export(folder: Path, plan: Plan) {
  io.make_folders(folder)
  io.save("{folder}/plan.svg", svg_plan.draw(plan))
  io.save("{folder}/lumber.txt", report.lines(plan).join("\n") + "\n")
}
