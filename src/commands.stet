// The commands that write. Each edits a draft of the State, which is discarded if the command is
// rejected, so a command doesn't have to undo its earlier edits.
import ./protocol { Command }
import ./state { State }

// Returns the reply.
pub fn run(edit state: State, command: Command) -> Text {
  match command {
    :set_box(bus, capacity) => state.set_box(bus, capacity)
  }

  "OK"
}
