// The state of the interface, and what the speaker can do to it. It knows nothing about the screen.
import ./contributions
import ./course { Course, Objection, Overwritten, Refusal, Status, is_displaced }
import ./draft { Draft }
import ./listing { Item, Tab, tab_of }
import ./sentence { Sentence }
import ./sheet { Sheet }

// What it takes to undo a decision. `taken_out` has the other sentences that it took out of the
// lessons, with their places, in order.
data Move { sentence: Sentence, replaced: Replaced, taken_out: List<(Sentence, Size)> = [] }

// A decision replaces either a sentence's status or its text.
type Replaced = status(Status) | text(Overwritten)

data NotCorrected { reason: Text }

// What just happened. It stays on the screen until the next notice replaces all of it.
pub data Notice {
  message: Text = "",
  // Whether a correction made two sentences one.
  has_merged: Bool = false,
  // The sentences that left the lessons because their Samoan is saved as respectful.
  taken_out: List<Sentence> = [],
}

pub type App {
  pub readonly course: Course,
  pub readonly sheet: Sheet,
  pub readonly not_in_sheet: Set<Sentence>,
  // The waiting sentences whose translations this start added to the lessons, and those of them
  // that still wait unchanged.
  added_at_start: Frozen<Set<Sentence>>,
  pub readonly new_alsos: Frozen<Set<Sentence>>,
  pub readonly tab: Tab = :queue,
  pub readonly items: List<Item> = [],
  pub selected: Size = 0,
  pub is_showing_help: Bool = false,
  // The editor is open while there's a draft.
  pub draft: Draft? = none,
  pub readonly notice: Notice,
  // Counts this run's changes to the course, so that main knows when to save.
  pub readonly revision: Size = 0,
  history: List<Move> = [],
}

pub fn App.new(
  take course: Course,
  take sheet: Sheet,
  take taken_out: List<Sentence> = [],
  take new_alsos: Set<Sentence> = Set(),
) -> App {
  not_in_sheet = sheet.missing(course)
  added = Frozen.of(new_alsos)
  notice = Notice { taken_out }
  var app = App { course, sheet, not_in_sheet, added_at_start: added, new_alsos: added, notice }
  app.open(:queue)
  app
}

pub fn App.open(edit self, tab: Tab) {
  @tab = tab
  @items = listing.items(@course, tab)
  @selected = 0
}

// Goes round to the first flag after the last.
pub fn App.select_next_flag(edit self) {
  from = if @tab is :lessons { @selected + 1 } else { 0 }
  @open(:lessons)
  for offset in 0..@items.size {
    at = (from + offset) % @items.size
    if @items[at] is :flagged(_) {
      @selected = at
      return
    }
  }
}

pub fn App.selected_sentence(self) -> Sentence? { (try @items.get(@selected)).sentence() }

// Returns those of the selected sentence, on the two tabs that show them.
pub fn App.other_translations(self) -> List<Text> {
  if @tab is not :queue | :lessons { return [] }
  sentence = @selected_sentence() else return []
  @sheet.other_translations(@course, [sentence])[0]
}

pub fn App.accept(edit self) {
  sentence = @selected_sentence() else return
  place = if @items[@selected] is :offer(offer) { offer.place } else { @course.order.steps.size }
  move = Move { sentence, replaced: :status(@course.status(sentence)) }
  @course.accept(sentence, place) catch refusal {
    @notice = Notice { message: explain_refusal(refusal) }
    return
  }

  @record(move, "{outcome(:accepted(place))}: {sentence.samoan}")
}

fn explain_refusal(refusal: Refusal) -> Text {
  match refusal {
    :already_accepted => "That sentence is already accepted."
    :reserved => "Not accepted. The same Samoan is saved for respectful speech."
    :too_many_new(words) => "Not accepted. It has {words.size} new words: {words.join(", ")}"
  }
}

pub fn App.reject(edit self) { @move_selected(:set_aside(:rejected)) }

pub fn App.save_as_respectful(edit self) { @move_selected(:set_aside(:respectful)) }

pub fn App.remove(edit self) { @move_selected(:waiting) }

fn App.move_selected(edit self, status: Status) {
  sentence = @selected_sentence() else return
  taken_out = others_displaced(@course, sentence, status)
  before = status_without(@course.status(sentence), taken_out)
  move = Move { sentence, replaced: :status(before), taken_out }
  @course.set_status(sentence, status)
  @record(move, "{outcome(status)}: {sentence.samoan}")
}

// Returns the other sentences that have to leave the lessons if this one has that status.
fn others_displaced(course: Course, sentence: Sentence, status: Status) -> List<(Sentence, Size)> {
  var found = List<(Sentence, Size)>()
  for place, step in course.order.steps {
    if step.sentence != sentence and is_displaced(step.sentence, sentence, status) {
      found.push((step.sentence, place))
    }
  }

  found
}

// Undo puts a sentence back before those that it took out, so its place mustn't count them.
fn status_without(status: Status, taken_out: [(Sentence, Size)]) -> Status {
  :accepted(place) = status else return status
  :accepted(place - taken_out.count(((_, other_place)) => other_place < place))
}

pub fn App.start_draft(edit self) {
  item = @items.get(@selected) else return
  @draft = Draft.new(item.shown_sentence())
}

pub fn App.confirm_draft(edit self) {
  var draft = @draft.take() else return
  @correct(draft.sentence, draft.samoan.text(), draft.translation.text()) catch refused {
    draft.refusal = refused.reason
    @draft = draft
  }
}

// Text that's unchanged isn't checked, since it may have been saved with damaged marks.
fn App.correct(edit self, sentence: Sentence, samoan: Str, translation: Str) {
  if samoan == sentence.samoan and translation == sentence.translation { return }
  text = contributions.read_row(samoan, translation) catch bad {
    fail NotCorrected { reason: bad.faults.join("; ") }
  }

  if text == sentence { return }
  move = Move {
    sentence,
    replaced: :text(@course.overwritten_by(sentence, text)),
    taken_out: others_displaced(@course, text, @course.status(sentence)),
  }

  is_merge = @course.merge_if_corrected(sentence, text) is not none
  @course.correct(sentence, text) catch objection {
    fail NotCorrected { reason: explain_objection(objection) }
  }

  @record(move, "Corrected: {text.samoan}", has_merged: is_merge)
  if @items.find_where(item => item.sentence() == text) is some(at) { @selected = at }
}

fn explain_objection(objection: Objection) -> Text {
  match objection {
    :retired(owner) =>
      "another sentence was corrected from that text, to “{owner.samoan}” ({owner.translation})"
    :both_decided(other) => "that sentence is already on the {tab_of(other).title} tab"
    :respectful => "the same Samoan is saved for respectful speech"
  }
}

// A decision counts even if it has been undone.
pub fn App.has_decided_in_this_run(self) -> Bool { @revision > 0 }

pub fn App.can_undo(self) -> Bool { not @history.is_empty() }

pub fn App.undo(edit self) {
  move = @history.pop() else return
  match move.replaced {
    :status(before) => @course.set_status(move.sentence, before)
    :text(overwritten) => @course.undo_correction(overwritten)
  }

  // These go back last, since they were reserved until now.
  for (other, place) in move.taken_out { @course.set_status(other, :accepted(place)) }
  @note_change(Notice { message: "Undone: {move.sentence.samoan}" })
}

// Tells of a decision that has just been made, and keeps it for undo.
fn App.record(edit self, take move: Move, message: Str, has_merged: Bool = false) {
  @note_change(Notice { message, has_merged, taken_out: move.taken_out.map(((other, _)) => other) })
  @history.push(move)
}

fn App.note_change(edit self, take notice: Notice) {
  @notice = notice
  @revision += 1
  @not_in_sheet = @sheet.missing(@course)
  if not @added_at_start.is_empty() {
    @new_alsos = Frozen.of(Set.of(@course.waiting().filter(one => @added_at_start.has(one))))
  }

  @items = listing.items(@course, @tab)

  // The queue has been ranked again, so it goes back to its best offer.
  @selected = if @tab is :queue or @items.is_empty() { 0 } else { min(@selected, @items.size - 1) }
}

table outcome(status: Status) -> Str {
  :waiting                => "Back to waiting"
  :accepted(_)            => "Accepted"
  :set_aside(:rejected)   => "Rejected"
  :set_aside(:respectful) => "Saved for respectful speech"
}
