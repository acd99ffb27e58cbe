// The state of the interface, and what the speaker can do to it. It knows nothing about the screen.
import ./course { Course, Status }
import ./queue { Offer }

pub type App {
  pub readonly course: Course,
  pub readonly rows: List<Offer> = [],
  pub selected: Size = 0,
  pub readonly notice: Text = "",
  // Counts the changes to the course, so that main knows when to save.
  pub readonly revision: Size = 0,
}

pub fn App.new(take course: Course) -> App {
  var app = App { course }
  app.refresh()
  app
}

fn App.refresh(edit self) {
  @rows = queue.offers(@course)
  @selected = 0
}

pub fn App.accept(edit self) {
  offer = @rows.get(@selected) else return
  @course.accept(offer.sentence, offer.place) catch refusal {
    @notice = match refusal {
      :already_accepted => "That sentence is already accepted."
      :too_many_new(words) => "Not accepted. It has {words.size} new words: {words.join(", ")}"
    }

    return
  }

  @note_change("{outcome(:accepted(offer.place))}: {offer.sentence.samoan}")
}

pub fn App.reject(edit self) { @move_selected(:set_aside(:rejected)) }

pub fn App.save_as_respectful(edit self) { @move_selected(:set_aside(:respectful)) }

fn App.move_selected(edit self, status: Status) {
  offer = @rows.get(@selected) else return
  @course.set_status(offer.sentence, status)
  @note_change("{outcome(status)}: {offer.sentence.samoan}")
}

fn App.note_change(edit self, notice: Str) {
  @notice = notice
  @revision += 1
  @refresh()
}

table outcome(status: Status) -> Str {
  :waiting                => "Back to waiting"
  :accepted(_)            => "Accepted"
  :set_aside(:rejected)   => "Rejected"
  :set_aside(:respectful) => "Saved for respectful speech"
}
