// The paper, as it's saved in the desk's folder. The worker and the desk's commands all change it
// through `change`, so they take turns, and each sees what the others have done.
import bytes
import io
import ./paper { Event, Paper }

// A command that was suspended in the middle of a change mustn't hang the others.
const turn_wait = 10s

pub type Unusable = no_plan | damaged

pub Unusable is Shown {
  fn text(self) -> LogLine {
    match self {
      :no_plan => "no plan has been submitted to that folder"
      :damaged => "the folder's saved state can't be read"
    }
  }
}

fn state_file(folder: Path) -> Path { "{folder}/state" }

// The turn is a lock on the folder. `io.update` has one too, but only a writer can wait for that.
fn take_turn(folder: Path, shared: Bool = false) -> io.Lock {
  {
    opened = if shared { io.Folder.open_to_read(folder) } else { io.Folder.open_to_edit(folder) }
    opened.lock(turn_wait, shared)
  } catch e {
    fail io.error(state_file(folder), e.reason)
  }
}

// What's saved reads back as it was, down to the order of the pages and the open editions.
claim every state: Paper {
  bytes.try_decode<Paper>(bytes.encode(state)) is some(loaded)
    and loaded == state
    and loaded.slots.keys() == state.slots.keys()
    and loaded.open.keys() == state.open.keys()
}

// Starting afresh from a damaged file would forget which editions have been printed.
fn decode(saved: [u8]) -> Paper { bytes.try_decode<Paper>(saved) else fail Unusable.damaged }

// Returns the paper as it was last saved.
pub fn load(folder: Path) -> Paper {
  saved = io.read(state_file(folder)) catch io.Error { reason: :missing, .. } {
    fail Unusable.no_plan
  }

  decode(saved)
}

// Fails unless the folder has a paper that can be read. It takes no turn, and creates nothing.
pub fn check_usable(folder: Path) { _ = load(folder) }

// Returns the paper as it stands now, since a cutoff counts even if no worker has saved it yet. It
// never waits, so a save that's under way may still change what that cutoff did. That suits
// `outlook`, which only shows the editions that are still open.
pub fn load_current(folder: Path) -> Paper {
  var state = load(folder)
  state.apply(:time_passed, Clock.now())
  state
}

// Does the same, but waits for such a save, so what each cutoff did is final. `status` needs that,
// since a desk that's wrongly told that an edition is blocked may print it again under a new name.
pub fn load_settled(folder: Path) -> Paper {
  claim never uses files except [files.read, take_turn, io.sync]

  var state = load(folder), now = Clock.now()
  if state.next_cutoff() is some(cutoff) and cutoff <= now {
    // A change that got its turn before the cutoff may not be saved yet. Any that gets it after
    // this moment comes after the cutoff, so the turn needn't be kept.
    turn = take_turn(folder, shared: true)
    now = Clock.now()
    _ = take turn
    state = load(folder)
    io.sync(folder)  // Or a power cut could undo the save of a command that was killed.
  }

  state.apply(:time_passed, now)
  state
}

// The paper after some events, and the editions that they canceled, in the order of the outlook.
pub data Change { state: Paper, canceled: List<Text> = [] }

fn apply_now(take state: Paper, events: [Event]) -> Change {
  was_open = state.open_by_cutoff()
  now = Clock.now()
  for event in events { state.apply(event, now) }

  canceled = was_open.filter(name => not state.open.has(name) and not state.closed.has(name))
  Change { state, canceled }
}

// Saves all of the events or none, and returns the paper as it was saved. They happen at the time
// when this run gets its turn, so nothing can be slipped in behind a cutoff.
pub fn change(folder: Path, events: [Event]) -> Change {
  change_checked(folder, events, () => {})
}

// Does the same, but calls `check` once it has its turn, and saves nothing if that fails.
pub fn change_checked<E>(folder: Path, events: [Event], check: fn() fails E) -> Change {
  _turn = take_turn(folder)
  var made = Change { state: Paper.new() }
  io.update(state_file(folder), wait: turn_wait, contents => {
    check()
    if contents is none and events is not [:submitted(_, _)] { fail Unusable.no_plan }
    state = if contents is some(saved) { decode(saved) } else { Paper.new() }
    made = apply_now(state, events)
    bytes.encode(made.state)
  })

  made
}

// Returns what `change` would, or fails as it would, but saves nothing.
pub fn preview(folder: Path, events: [Event]) -> Change {
  state = load(folder) catch Unusable.no_plan { Paper.new() }
  apply_now(state, events)
}
