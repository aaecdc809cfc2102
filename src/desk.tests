// Random runs of a Desk on a fake disk, with no screen. A `WriterStep` is something that he does.
// Each other kind of step adds what one test is about: an assistant, the clock, earlier notes or
// faults.
import clock { FakeClock }
import io
import system { FakeDisk }
import tasks
import ./board { Action, Board }
import ./lines { History }
import ./predictor { Counts }

with Fs, Disk, FileInfo, FileControl = FakeDisk.new()

fn started(folder: Str = "notes") -> Desk {
  io.make_folders("./{folder}")
  Desk.start(Folder.new("./{folder}"), Zone.new_utc())
}

fn Desk.day(self) -> Date { @keeper.day }

fn text_in(name: Str) -> Text {
  note_file.decode(io.read_text("notes/{name}") catch io.Error { reason: :missing, .. } { "" }).text
}

// Makes each choice, from the first page. The presses go through the desk, so they reach the disk.
fn Desk.pick(edit self, actions: [Action]) {
  for _ in 0..2 { @press(:back) }
  for action in actions {
    for _ in 0..2 {
      app.wait_for(edit @app, action)
      @press(:choose)
    }
  }
}

// A restart stands for any way that the program can end, since it gets no warning.
type WriterStep =
  | letter
  | space
  | erase_word
  | undo
  | save
  | day_before
  | day_after
  | restart
  | restart_next_day

type WriterSteps = List<WriterStep> where it.size <= 30

fn Desk.perform(edit self, step: WriterStep) {
  match step {
    :letter => @pick([:change(:write('t'))])
    :space => @pick([:change(:write(' '))])
    :erase_word => @pick([:change(:erase_word)])
    :undo => @pick([:undo])
    :save => @pick([:request(:save)])
    :day_before => @pick([:turn_to(:days), :request(:day_before)])
    :day_after => @pick([:turn_to(:days), :request(:day_after)])
    :restart => self = started()
    :restart_next_day => {
      _ = tasks.sleep(24h)
      self = started()
    }
  }
}

test "the offers come from each note as the writer left it, saved or not" (steps: WriterSteps) {
  var desk = started(), notes = Map<Date, List<Char>>()
  for step in steps {
    desk.perform(step)
    notes[desk.day()] = desk.app.note.chars()

    var others = Counts.new()
    for day, text in notes {
      if day != desk.day() { others.learn(text) }
    }

    expect desk.app.scanner.rows
      == Board { page: desk.app.board.page, words: Frozen.of(others) }.rows(desk.app.note)
  }
}

type Evenings = List<WriterSteps> where it.size <= 4

test "whatever he leaves open, a night wipes out no text that was saved" (evenings: Evenings) {
  var desk = started()
  for steps in evenings {
    for step in steps { desk.perform(step) }

    names = io.list_names("notes").filter(name => not name.ends_with(".draft"))
    saved = names.map(name => (copy name, text_in(name)))
    (day, his) = (desk.day(), desk.app.note.text())
    while not desk.is_turn_due() { _ = tasks.sleep(24h) }
    desk.follow_date()

    expect text_in("{day}.txt") == his
    named = io.list_names("notes").filter(name => desk.app.notice.contains(name))
    for (name, text) in saved {
      expect text.is_empty() or text_in(name) == text or named.any(other => text_in(other) == text)
    }
  }
}

// He shares the open day's file with an assistant.
type SharingStep = writer(WriterStep) | quit | assistant_writes | assistant_removes
type SharingSteps = List<SharingStep> where it.size <= 30

fn is_in_folder(text: Str) -> Bool {
  for name in io.list_names("notes") {
    if note_file.decode(io.read_text("notes/{name}")).text == text { return true }
  }

  false
}

test "whoever changes the files, the program loses nobody's writing" (steps: SharingSteps) {
  var desk = started(), theirs = Map<Date, Text>()
  for number, step in steps {
    (day, his) = (desk.day(), desk.app.note.text())
    match step {
      :writer(own) => desk.perform(own)
      :quit => {
        desk.pick([:turn_to(:quitting), :request(:quit)])
        expect desk.has_quit()
        desk = started()
      }
      :assistant_writes => {
        theirs[day] = "Done {number}"
        io.save("notes/{day}.txt", "Done {number}")
      }
      :assistant_removes => {
        _ = theirs.swap_remove(day)
        io.remove("notes/{day}.txt")
      }
    }

    if step is :writer(:day_before | :day_after) { expect desk.day() != day }
    if step is :quit | :writer(:save | :day_before | :day_after) {
      expect his.is_empty() or is_in_folder(his)
    }

    // Once he has seen their version, it's his to change.
    theirs.retain((_, text) => text != desk.app.note.text())
    for _, text in theirs { expect is_in_folder(text) }
  }
}

// The date changes while he writes. The clock moves by up to five days, either way.
type ClockStep = writer(WriterStep) | clock_moves(hours: i8) | date_is_polled | night_passes
type ClockSteps = List<ClockStep> where it.size <= 30

test "however the clock moves, it turns when the date moves on, and only to today" (
  steps: ClockSteps,
) with Clock = FakeClock.new() {
  var desk = started(), last_date = desk.today(), notes = Map<Date, Text>()
  for step in steps {
    before = desk.day()
    match step {
      :writer(own) => {
        desk.perform(own)
        if own is :day_before | :day_after | :restart | :restart_next_day {
          last_date = desk.today()
        }
      }
      :clock_moves(hours) => Clock.ms += (1h * Int(hours)).ms()
      :date_is_polled => {
        today = desk.today()
        desk.follow_date()
        expect desk.day() == if today > last_date { max(before, today) } else { before }
        last_date = today
      }
      :night_passes => {
        desk.follow_date()
        evening = desk.day()
        Clock.ms += 24h.ms()
        desk.follow_date()
        expect desk.day() == max(evening, desk.today())
        last_date = desk.today()
      }
    }

    // Each day has what he left in it.
    expect desk.app.note.text() == (notes.get(desk.day()) else "") or step is :writer(_)
    notes[desk.day()] = desk.app.note.text()
  }
}

type DaysAgo = Int where 1 <= it <= 3
type Writing = dose(u8) | other_line | not_utf8 | removed
type Visit { days_ago: DaysAgo, is_draft: Bool, writing: Writing }

// He writes nothing, and looks at Lines… while an assistant changes the earlier notes.
type LinesStep = assistant(Visit) | opens_lines | opens_lines_with_folder_away | night_passes
type LinesSteps = List<LinesStep> where it.size <= 20

fn Visit.carry_out(self, open_day: Date) {
  day = open_day.plus_days(-@days_ago) else panic("it's in the calendar")
  path: Path = "notes/{day}.{if @is_draft { "draft" } else { "txt" }}"
  match @writing {
    :dose(ml) => io.save(path, "Give {ml} ml.")
    :other_line => io.save(path, "Call Tom.")
    :not_utf8 => io.save(path, [0xff])
    :removed => io.remove(path)
  }
}

// Returns the lines for an empty note, from the files of the 30 days before it as they are now.
fn lines_in_folder(open_day: Date) -> List<Text> {
  var notes = List<Text?>()
  for days_ago in 1..=30 {
    day = open_day.plus_days(-days_ago) else panic("it's in the calendar")
    path: Path = "notes/{day}.{if io.exists("notes/{day}.draft") { "draft" } else { "txt" }}"
    if io.exists(path) {
      notes.push(io.read_text(path) catch _ { none })
    }
  }

  History.new(notes).offers([], 0)
}

fn Desk.open_lines(edit self) -> List<Text> {
  @pick([:turn_to(:lines)])
  @app.scanner.rows.filter_map(row => {
    if row[0] is :change(:write_line(line)) { some(copy line) } else { none }
  })
}

test "whatever becomes of the earlier notes, Lines… opens on what they say now" (
  steps: LinesSteps,
) {
  var desk = started()
  for step in steps {
    match step {
      :assistant(visit) => visit.carry_out(desk.day())
      :opens_lines => expect desk.open_lines() == lines_in_folder(desk.day())
      :opens_lines_with_folder_away => {
        io.rename("notes", "away")
        expect desk.open_lines().is_empty() and desk.app.notice.contains("Can't read")
        io.rename("away", "notes")
      }
      :night_passes => {
        _ = tasks.sleep(24h)
        desk.follow_date()
      }
    }
  }
}

type Way = save | quit | day_after | midnight
type CallCount = Int where 0 <= it <= 80  // A try makes about 50.
type Fault = folder_away | disk_full | call_fails(after: CallCount)

// Each thing that he does meets a fault, and is tried again if it fails.
type RetryStep =
  | letter(Fault)
  | undo(Fault)
  | assistant_writes
  | assistant_removes
  | keeps(Way, Fault)

type RetrySteps = List<RetryStep> where it.size <= 12

// Returns whether the note was saved or left.
fn Desk.try_to_keep(edit self, way: Way) -> Bool {
  before = @day()
  match way {
    :save => @perform(:save)
    :quit => @pick([:turn_to(:quitting), :request(:quit)])
    :day_after => @perform(:day_after)
    :midnight => @follow_date()
  }

  if way is :save { not @app.notice.contains("NOT SAVED") } else { @has_quit() or @day() != before }
}

fn Fault.during<R>(self, folder: Str, work: fn() -> R) -> R {
  match self {
    :folder_away => io.rename("./{folder}", "away")
    :disk_full => Fs.free_bytes = 0
    :call_fails(after) => Fs.failing_calls = [after]
  }

  outcome = work()
  Fs.free_bytes = 1 << 30
  Fs.failing_calls = []
  if self is :folder_away { io.rename("away", "./{folder}") }
  outcome
}

// Each file's date is given in days from the first, so that two runs can be compared.
fn files_in(folder: Str, first: Date) -> List<Text> {
  io.list_names("./{folder}").filter_map(name => {
    (date, ending) = name.cut('.')
    days = (try Date.parse(date)).day_number() - first.day_number()
    "{days}.{try ending}: {io.read_text("./{folder}/{name}")}"
  })
}

// Takes the steps in a folder of that name, and returns its files after each. A try that fails is
// made again once the fault has passed.
fn files_after(steps: RetrySteps, folder: Str, has_faults: Bool) -> List<List<Text>> {
  var desk = started(folder), history = List<List<Text>>()
  first = desk.day()
  io.save("./{folder}/{first}.txt", "Give 5 ml.")
  desk = started(folder)
  for number, step in steps {
    match step {
      :letter(fault) | :undo(fault) => {
        own: WriterStep = if step is :undo(_) { :undo } else { :letter }
        if has_faults { fault.during(folder, () => desk.perform(own)) } else { desk.perform(own) }
        desk.keeper.update_draft(desk.contents())
      }
      :assistant_writes => io.save("./{folder}/{desk.day()}.txt", "Give {number}.5 ml.")
      :assistant_removes => io.remove("./{folder}/{desk.day()}.txt")
      :keeps(way, fault) => {
        while way is :midnight and not desk.is_turn_due() { _ = tasks.sleep(24h) }
        names_before = io.list_names("./{folder}")
        is_done = has_faults and fault.during(folder, () => desk.try_to_keep(way))
        expect is_done or desk.try_to_keep(way)

        // The last notice names each new copy, whichever try made it.
        for name in io.list_names("./{folder}").filter(name => name.ends_with(".bak")) {
          expect names_before.has(name) or desk.app.notice.contains(name)
        }

        desk.keeper.update_draft(desk.contents())
        if way is :quit { desk = started(folder) }
      }
    }

    history.push(files_in(folder, first))
  }

  history
}

test "a try that fails and is made again leaves the files as if nothing had failed" (
  steps: RetrySteps,
) {
  expect files_after(steps, "faulty", has_faults: true)
    == files_after(steps, "smooth", has_faults: false)
}

test "a save over a correction names its copy, whichever call failed at the first try" {
  way = each(Way.all)
  calls = each(0..=80)
  _ = files_after(
    [:letter(:disk_full), :assistant_writes, :keeps(way, :call_fails(calls))],
    "notes",
    true,
  )
}
