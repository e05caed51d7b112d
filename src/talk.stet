// Handles one connection. A write gets its reply only once it's on disk.
import error
import net
import server/listener
import server/marks
import server/rules
import server/saved_state
import server/slots
import server/store
import ./access { Caller }
import ./commands
import ./manifests
import ./protocol { Command, Request }
import ./queries
import ./rejection { Rejection }
import ./state { database, State }
import ./units { PayloadSize }

const max_line_size = 16_384

// More than one, so that a connection that died during a reply doesn't shut its bus out.
const max_requests_per_bus = 2

const max_wait_for_turn = 30s

pub const options: listener.Options = listener.Options {
  files_per_connection: 0,
  shutdown_timeout: 4s,
}

pub fn handle_connection(edit connection: listener.Connection, tokens: access.Tokens) {
  converse(edit connection, tokens) catch Rejection(reason) {
    connection.send("{protocol.refusal(reason)}\n")
  }
}

// Fails with the rejection that ends the connection.
fn converse(edit connection: listener.Connection, tokens: access.Tokens) {
  connection.mark_idle()
  first_line = connection.read_line(max_line_size)
  caller = access.sign_in(connection.socket, first_line, tokens)
  connection.send("OK\n")

  loop {
    connection.mark_idle()  // A shutdown doesn't wait for a connection that is between requests.
    request = protocol.parse(connection.read_line(max_line_size))
    if not caller.may_send(request) { fail Rejection.denied }

    respond_in_turn(edit connection, caller, request) catch Rejection(reason) {
      if reason.ends_connection() { fail reason }
      connection.send("{protocol.refusal(reason)}\n")
    }
  }
}

// However many connections a bus opens, it can't fill the queue of writes or the memory.
fn respond_in_turn(edit connection: listener.Connection, caller: Caller, request: Request) {
  :bus(bus) = caller else return respond(edit connection, caller, request)
  has_responded = slots.run_when_free(bus, () => max_requests_per_bus, max_wait_for_turn, () => {
    respond(edit connection, caller, request)
    true
  })

  if has_responded is none { fail Rejection.busy }
}

fn respond(edit connection: listener.Connection, caller: Caller, request: Request) {
  // What's handed over for a SEND is its id and envelope, and the bytes that followed its line.
  claim before change(_, command) {
    if request is :send(id, envelope) {
      command is :accept(saved_id, saved_envelope, payload)
        and saved_id == id
        and saved_envelope == envelope
        and last listener.Connection.read_exact returned bytes
        and bytes == payload
    }
  }

  // The same goes for a POST.
  claim before change(_, command) {
    if request is :post(post) {
      command is :accept_post(saved, payload)
        and saved == post
        and last listener.Connection.read_exact returned bytes
        and bytes == payload
    }
  }

  // Neither gets an OK until that change has been saved.
  claim before listener.Connection.send(_, _) {
    if request is :send(_, _) | :post(_) { change returned _ }
  }

  match request {
    :query(query) => {
      now = Clock.now()
      connection.send("{read_store(state => queries.run(state, query, now))}\n")
    }
    :command(command) => connection.send("{change(caller, command)}\n")
    :send(id, envelope) => {
      payload = read_payload(edit connection, envelope.size)
      connection.send("{change(caller, :accept(id, envelope, payload))}\n")
    }
    :post(post) => {
      payload = read_payload(edit connection, post.envelope.size)
      connection.send("{change(caller, :accept_post(post, payload))}\n")
    }
    :fetch(trip, id) => {
      // The payload is copied twice on its way from the disk to the reply.
      size = read_store(state => manifests.size_to_fetch(state, caller, trip, id))
      connection.reserve_memory(3 * size)
      payload = read_store(state => manifests.fetch(state, caller, trip, id))
      connection.send(concat(["OK {payload.size}\n", payload, "\n"]))
    }
    :notices(trip, village) => {
      lines = read_store(state => manifests.list_notices(state, caller, trip, village))
      connection.send("{protocol.listing(lines)}\n")
    }
  }
}

fn read_payload(edit connection: listener.Connection, size: PayloadSize) -> List<u8> {
  payload = connection.read_exact(size)

  // If the line doesn't end here, the size was wrong, and so is the payload.
  if not connection.read_line(1).is_empty() { fail Rejection.syntax }
  payload
}

// Other connections are served while `look` runs, and it sees only what's on disk.
fn read_store<T: Copy + Owned>(look: pure fn(State) -> T fails Rejection allowing marks.Rows) -> T {
  store.read_state(database.state(), state => look(state)) catch error.Error(e) {
    Log.line("can't read the store: {e}")
    fail Rejection.down
  }
}

type Outcome = done(reply: Text) | rejected(Rejection)

// Runs a command, and waits until its edits are on disk.
fn change(caller: Caller, command: Command) -> Text {
  // There's a reply only if the store has saved the change, and that ran this very command.
  claim if succeeds {
    any saved_state.Database<State>.change<Outcome>(_, _) returned outcome {
      outcome == :done(result)
    }
  }

  claim before commands.run(_, who, what, _) { who == caller and what == command }
  claim if succeeds {
    any commands.run(_, _, _, _) returned reply { reply == result }
  }

  // **A full disk.** Every command but a SEND or a POST may use the store's reserve.
  claim before commands.run(_, _, _, _) {
    command is :accept(_, _, _) | :accept_post(_, _) or saved_state.Tx.allow_when_full called
  }

  outcome = database.change(rules.no_caller(), (state, tx) => {
    // A full depot can only empty by bus, so the timetable has to be kept up too.
    if command is not :accept(_, _, _) | :accept_post(_, _) { tx.allow_when_full() }

    reply = commands.run(edit state, caller, command, tx.now) catch reason {
      tx.rollback()
      return Outcome.rejected(reason)
    }

    Outcome.done(reply)
  }) catch e {
    Log.line("can't save a change: {e}")
    fail Rejection.down
  }

  match outcome {
    :done(reply) => reply
    :rejected(reason) => fail reason
  }
}

pub fn send_goodbye(socket: net.Conn, reason: listener.EndReason) {
  match reason {
    :full => _ = Net.write(socket, "ERR busy\n")
    :too_long => _ = Net.write(socket, "ERR syntax\n")
    :draining | :idle | :stopped(_) | :closed | :aborted => {}
  }
}
