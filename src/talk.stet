// Handles one connection. A write gets its reply only once it's on disk.
import error
import net
import server/listener
import server/rules
import ./commands
import ./protocol { Command }
import ./rejection { Rejection }
import ./state { database }

const max_line_size = 16_384

pub const options: listener.Options = listener.Options {
  files_per_connection: 0,
  shutdown_timeout: 4s,
}

pub fn handle_connection(edit connection: listener.Connection) {
  loop {
    connection.mark_idle()  // A shutdown doesn't wait for a connection that is between requests.
    line = connection.read_line(max_line_size)
    reply = change(protocol.parse(line)) catch e {
      match e {
        // What follows a line that wasn't understood may be anything, so it mustn't run.
        Rejection(:syntax) => return connection.send("ERR syntax\n")
        Rejection(reason) => "ERR {reason.name}"
        error.Error(failure) => {
          Log.line("the store failed: {failure}")
          return connection.send("ERR down\n")
        }
      }
    }

    connection.send("{reply}\n")
  }
}

type Outcome = done(reply: Text) | rejected(Rejection)

// Runs a command, and waits until its edits are on disk.
fn change(command: Command) -> Text {
  outcome = database.change(rules.no_caller(), (state, tx) => {
    reply = commands.run(edit state, command) catch reason {
      tx.rollback()
      return Outcome.rejected(reason)
    }

    Outcome.done(reply)
  })

  match outcome {
    :done(reply) => reply
    :rejected(reason) => fail reason
  }
}

pub fn send_goodbye(socket: net.Conn, reason: listener.EndReason) {
  match reason {
    :full => _ = Net.write(socket, "ERR busy\n")
    :too_long => _ = Net.write(socket, "ERR syntax\n")
    :draining | :idle | :stopped(_) | :closed | :aborted => {}
  }
}
