// Spaces out the starts of one lane's reads, since starting all at once could use up descriptors.
//
// Each read gets a head start on the next. If several use theirs up and none ends, the files are
// probably hanging, and a whole batch shares each head start from then on. Otherwise 2,000 of them
// would hold up the rest for seconds.
import ./check { Name }

pub const head_start = 1ms

// A scan can use up one head start, so it takes two to suggest that files are hanging.
const head_starts_before_batches = 2
const batch_size = 32

pub type Pacer {
  newest: Name? = none,  // the read that started last, if it's still under way
  unanswered: Int = 0,   // how many have started since one last ended
}

pub fn Pacer.new() -> Pacer { Pacer {} }

pub fn Pacer.note_start(edit self, name: Name) {
  @newest = name
  @unanswered += 1
}

pub fn Pacer.note_end(edit self, name: Name) {
  if @newest == name { @newest = none }
  @unanswered = 0
}

// Whether the next read may start without waiting out a head start.
pub fn Pacer.is_clear(self) -> Bool {
  are_files_hanging = @unanswered > head_starts_before_batches
  is_batch_full = @unanswered % batch_size == 0
  @newest is none or (are_files_hanging and not is_batch_full)
}
