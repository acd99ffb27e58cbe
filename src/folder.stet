// The files in a course's folder. Volunteers write the first two, and the program the others.
import io
import ./contributions
import ./course { Course }
import ./decisions { Resumed }
import ./report
import ./spelling

const sentences_file = "sentences.csv"
const starting_file = "starting-words.txt"
const decisions_file = "decisions.json"
const lessons_file = "lessons.txt"
const words_file = "words-needed.txt"

pub data Failure { message: Text }

fn file_failure(error: io.Error) -> Failure { Failure { message: "{error.unquoted()}" } }

// Two speakers in one folder would overwrite each other's decisions.
pub fn lock(folder: Path) -> io.Lock {
  io.lock("{folder}/", 0s) catch e {
    if e.reason is :busy {
      fail Failure { message: "this course is already open somewhere else" }
    }

    fail file_failure(e)
  }
}

pub fn load(folder: Path) -> Resumed {
  read_course(folder) catch io.Error(e) { fail file_failure(e) }
}

fn read_course(folder: Path) -> Resumed {
  sheet = io.read_text("{folder}/{sentences_file}")
  contributed = contributions.parse(sheet) catch e {
    fail Failure { message: "{sentences_file}: {e.message}" }
  }

  starting = Set.of(spelling.words(io.read_text("{folder}/{starting_file}")))
  saved = io.read("{folder}/{decisions_file}") catch io.Error { reason: :missing, .. } {
    fresh = Course.new(starting, contributed)
    refuse_other_lessons(folder, fresh)
    return Resumed { course: fresh }
  }

  decisions.decode(saved, starting, contributed) catch e {
    fail Failure { message: "{decisions_file}: {e.message}" }
  }
}

// Lessons with no decisions behind them are someone's own, or the last copy of a course.
fn refuse_other_lessons(folder: Path, fresh: Course) {
  found = io.read("{folder}/{lessons_file}") catch io.Error { reason: :missing, .. } { return }
  if found.is_empty() or found == report.lessons(fresh).bytes { return }
  fail Failure { message: "there's no {decisions_file}, so move {lessons_file} away to start anew" }
}

pub fn save(folder: Path, course: Course) {
  io.save("{folder}/{decisions_file}", decisions.encode(course)) catch e { fail file_failure(e) }
  write_reports(folder, course)
}

pub fn write_reports(folder: Path, course: Course) {
  write_report("{folder}/{lessons_file}", report.lessons(course))
  write_report("{folder}/{words_file}", report.words_needed(course))
}

// A report is made again at each start, so it needn't survive a power cut.
fn write_report(path: Path, text: Str) {
  io.save(path, text, durable: false) catch e { fail file_failure(e) }
}
