// What's done about a fluke, which is a difference that doesn't repeat.

// A run stops at its first difference, so a fluke may have hidden one that does repeat. A run that
// shows one is therefore made again, up to this many times in all.
pub const tries = 2

// Once a script's interrupted runs are seen to vary, it's searched this many more times. A
// difference gets this many times the replays in which to repeat, and has to repeat in that many to
// be steady. README.md gives this number.
pub const extra_effort = 16

// A count of the flukes in a script's search, or of those in its cuts.
pub type Flukes { count: Int }

pub fn Flukes.new() -> Flukes { Flukes { count: 0 } }
pub fn Flukes.note(edit self) { @count += 1 }
pub fn Flukes.add(edit self, more: Flukes) { @count += more.count }

// One may be an accident. A second suggests a loss that's too rare for its replays to show.
pub fn Flukes.show_variation(self) -> Bool { @count >= 2 }
