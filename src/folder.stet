// The files in a course's folder.
import io
import ./contributions { Unreadable }
import ./course { Course }
import ./spelling

pub fn load(folder: Path) -> Course {
  contributed = contributions.parse(io.read_text("{folder}/sentences.csv")) catch Unreadable(e) {
    fail Unreadable { message: "sentences.csv: {e.message}" }
  }

  starting = Set.of(spelling.words(io.read_text("{folder}/starting-words.txt")))
  Course.new(starting, contributed)
}
