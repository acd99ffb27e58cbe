// The files in a course's folder. Volunteers write the first two, and the program the others.
import io
import ./also
import ./contributions { BadLines }
import ./course { Course }
import ./decisions { Resumed }
import ./report
import ./sentence { Sentence }
import ./sheet { Sheet }
import ./spelling { Word }

const sentences_file = "sentences.csv"
const starting_file = "starting-words.txt"
const decisions_file = "decisions.json"
pub const lessons_file = "lessons.txt"
pub const words_file = "words-needed.txt"
pub const rows_file = "rows-to-fix.txt"

pub data Failure { message: Text }

// The contents of decisions.json that this run last read or wrote, and so may replace. A write that
// failed may still have reached the file, so `attempted` has what that one held.
pub type OwnDecisions {
  pub readonly latest: List<u8>? = none,
  pub readonly attempted: List<u8>? = none,
}

fn file_failure(error: io.Error) -> Failure { Failure { message: "{error.unquoted()}" } }

// Two speakers in one folder would overwrite each other's decisions.
pub fn lock(folder: Path) -> io.Lock {
  io.lock("{folder}/", 0s) catch e {
    if e.reason is :busy {
      fail Failure { message: "this course is already open somewhere else" }
    }

    fail file_failure(e)
  }
}

pub fn load(folder: Path) -> (Resumed, Sheet, OwnDecisions) {
  read_course(folder) catch io.Error(e) { fail file_failure(e) }
}

fn read_course(folder: Path) -> (Resumed, Sheet, OwnDecisions) {
  (starting, sheet) = read_contributions(folder)
  contributed = sheet.sentences()
  saved = io.read("{folder}/{decisions_file}") catch io.Error { reason: :missing, .. } {
    fresh = Course.new(starting, contributed)
    refuse_other_lessons(folder, fresh, sheet)
    return (Resumed { course: fresh }, sheet, OwnDecisions {})
  }

  resumed = decisions.decode(saved, starting, contributed) catch e {
    fail Failure { message: "{decisions_file}: {e.message}" }
  }

  (resumed, sheet, OwnDecisions { latest: saved })
}

// This names the bad lines of both files in one go.
fn read_contributions(folder: Path) -> (Set<Word>, Sheet) {
  var messages = List<Text>()
  sheet = contributions.parse(io.read_text("{folder}/{sentences_file}")) catch BadLines(bad) {
    messages.extend(bad.messages.map(message => "{sentences_file}: {message}"))
    Sheet.new([])
  }

  text = io.read_text("{folder}/{starting_file}") catch e {
    if messages.is_empty() { fail e }
    fail BadLines { messages }
  }

  starting = contributions.starting_words(text) catch bad {
    messages.extend(bad.messages.map(message => "{starting_file}: {message}"))
    Set()
  }

  if not messages.is_empty() { fail BadLines { messages } }
  (starting, sheet)
}

// Lessons with no decisions behind them are someone's own, or the last copy of a course.
fn refuse_other_lessons(folder: Path, fresh: Course, sheet: Sheet) {
  found = io.read("{folder}/{lessons_file}") catch io.Error { reason: :missing, .. } { return }
  if found.is_empty() or found == report.lessons(fresh, sheet).bytes { return }
  fail Failure { message: "there's no {decisions_file}, so move {lessons_file} away to start anew" }
}

// Compares the lessons with those in the folder, so it has to come before they're written. A file
// that can't be read, for any reason, shows no translation.
pub fn new_alsos(folder: Path, course: Course, sheet: Sheet) -> Set<Sentence> {
  before = io.read_text("{folder}/{lessons_file}") catch _ { "" }
  also.newly_shown(course, before, report.lessons(course, sheet))
}

// Returns the contents of decisions.json, or none if it's missing, and fails if they aren't this
// run's own. The lock doesn't reach other computers, so in a synced folder their decisions can
// arrive at any time.
fn read_own_decisions(folder: Path, own: OwnDecisions) -> List<u8>? {
  claim if succeeds {
    (any io.read(_, _) returned contents { own.latest == contents or own.attempted == contents })
      or any io.read(_, _) failed e { e.reason is :missing }
  }

  found = io.read("{folder}/{decisions_file}") catch e {
    if e.reason is :missing { return none }
    fail file_failure(e)
  }

  if own.latest == found or own.attempted == found { return found }
  fail Failure { message: "{decisions_file} was changed elsewhere" }
}

// Writes decisions.json, and then the reports.
pub fn save(folder: Path, course: Course, sheet: Sheet, edit own: OwnDecisions) {
  claim before io.save(_, _, _) { read_own_decisions returned _ }
  claim never uses files except [files.read, io.save]
  claim if succeeds or old own.latest is not none { own.latest is not none }

  contents = decisions.encode(course).into_bytes()

  // If a failed write reached the file, that has to stay our own once `attempted` is replaced.
  if read_own_decisions(folder, own) is some(found) { own.latest = found }
  own.attempted = contents
  io.save("{folder}/{decisions_file}", contents) catch e { fail file_failure(e) }
  own = OwnDecisions { latest: contents }
  write_reports(folder, course, sheet, own)
}

// A file that was saved can be deleted or replaced afterward. This writes it again if it's missing.
// Someone else's file is a failure only if this run has decisions of its own to lose.
pub fn keep_decisions(folder: Path, own: OwnDecisions, has_decided: Bool) {
  claim before io.save(_, _, _) { read_own_decisions returned none }
  claim never uses files except [files.read, io.save]

  contents = own.latest else return
  found = read_own_decisions(folder, own) catch failure {
    if has_decided { fail failure }
    return
  }

  if found is none {
    io.save("{folder}/{decisions_file}", contents) catch e { fail file_failure(e) }
  }
}

// The reports mustn't replace those that go with someone else's decisions, so this makes a check of
// its own. A start calls it with no save, and in a save, their file can arrive just after ours.
pub fn write_reports(folder: Path, course: Course, sheet: Sheet, own: OwnDecisions) {
  claim before io.save(_, _, _) { read_own_decisions returned _ }

  _ = read_own_decisions(folder, own)
  write_report("{folder}/{lessons_file}", report.lessons(course, sheet))
  write_report("{folder}/{words_file}", report.words_needed(course))
  write_report("{folder}/{rows_file}", report.rows_to_fix(course, sheet))
}

// A report is made again at each start, so it needn't survive a power cut.
fn write_report(path: Path, text: Str) {
  io.save(path, text, durable: false) catch e { fail file_failure(e) }
}
