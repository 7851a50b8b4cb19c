import sim
import system { FakeDisk }
import tasks
import ./decks { Sketch }
import ./posts
import ./samples { plain_deck, rect, with_area, with_marked }

with Fs, Disk, FileInfo, FileControl = FakeDisk.new()

const small = plain_deck(96, 96)
const large = plain_deck(192, 144)

fn save_new(design: Design) -> Job {
  var job = Job.open("smith")
  job.save("smith", design)
  job
}

test "any design reads back as it was saved" (sketch: Sketch) {
  design = posts.by_hand(sketch.design())
  _ = save_new(design)
  expect Job.open("smith").design() == design
}

test "a notch's mark is saved, and a notch that was saved without one is unmarked" {
  notch = rect(72, 48, 108, 84)
  _ = save_new(with_marked(large, notch))
  expect read_design("smith") == with_marked(large, notch)

  older = json.encode(with_marked(large, notch)).replace(`,"is_marked":true`, "")
  expect json.decode_saved<Design>(older) == with_area(large, :notch, notch)
}

test "a file with an impossible design is refused" {
  (good, bad) = each(
    (`"x":192,"y":144`, `"x":190,"y":144`),
    (`"x":192`, `"x":9223372036854775807`),
    (`"to":30`, `"to":10`),
    (`"to":30`, `"to":2401`),
    (`"y":132`, `"y":0`),
    (`"posts":[9`, `"posts":[-9`),
    (`[114,`, `[0,`),
    (`"stock":[96,120,144,168,192]`, `"stock":[]`),
    (`"confirmed":[]`, `"confirmed":[{"beam_span":["double_ten",9]}]`),
    (`"is_marked":false`, `"is_marked":true`),
    (`"areas"`, `"railings"`),
  )
  design = posts.by_hand(with_area(large, :drain, rect(20, 20, 30, 40)))
  Fs.files["smith/deck.json"] = json.encode(design).replace(good, bad).into_bytes()
  expect Job.open("smith") fails json.Error { .. }
}

fn is_saved(take job: Job, design: Design) -> Bool {
  job.save("smith", design) catch _ { return false }
  true
}

test "of two copies that save at once, one is told that it didn't" {
  job = Job.open("smith")
  saved = tasks.map([small, large], design => is_saved(job, design))
  expect saved[0] != saved[1] and read_design("smith") == if saved[0] { small } else { large }
}

test "a failing disk leaves the old deck or the new one, and the next save works" {
  var job = save_new(small)
  simulate(() => {
    job.save("smith", large) catch _ {}
  })

  Disk.restart(Sim.below(9))
  expect read_design("smith") == large or (read_design("smith") == small and not job.holds(large))

  job.save("smith", small)
  expect read_design("smith") == small
}

type Window = first | second
type Event = open(Window) | save(Window, depth: u8) | save_unchanged(Window) | damage | delete

fn deck_files() -> List<List<u8>> {
  if Fs.files.get("smith/deck.json") is some(bytes) { [bytes] } else { [] }
}

test "a copy saves unless the file holds something that it hasn't seen" (events: List<Event>) {
  var jobs = [Job.open("smith"), Job.open("smith")]

  // What each copy last found or left in the file, and what it has tried to write there since.
  var seen = [List<List<u8>>(), List<List<u8>>()]
  for step, event in events.first_items(12) {
    before = copy Fs.files.get("smith/deck.json")
    match event {
      :open(who) => {
        jobs[Int(who)] = Job.open("smith") catch json.Error(_) {
          expect before is some(bytes) and bytes == "shopping list"
          continue
        }

        seen[Int(who)] = deck_files()
      }
      :save(who, _) | :save_unchanged(who) => {
        var design = jobs[Int(who)].design()
        if event is :save(_, depth) { design = plain_deck(96 + step, Int(depth) + 1) }
        seen[Int(who)].push(encode(design).into_bytes())
        if before is some(bytes) and not seen[Int(who)].has(bytes) {
          expect jobs[Int(who)].save("smith", design) fails io.Error { reason: :changed, .. }
          expect Fs.files.get("smith/deck.json") == before
        } else {
          jobs[Int(who)].save("smith", design)
          expect Job.open("smith").design() == design
          seen[Int(who)] = deck_files()
        }
      }
      :damage => {
        io.make_folders("smith")
        io.save("smith/deck.json", "shopping list")
      }
      :delete => io.remove("smith/deck.json")
    }
  }
}
