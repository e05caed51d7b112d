// depot --listen HOST:PORT --data DIR
//
// Loads stored messages onto village buses, and keeps each until its receipt comes back. README.md
// describes the protocol. STAFF_TOKENS and BUS_TOKENS say who may connect.
import cli
import net
import system
import tasks
import server/listener
import server/rules
import server/saved_state
import server/saved_state_disk
import ./access
import ./command_claims  // so that its claims are proved
import ./commands
import ./custody { Custody }
import ./manifests
import ./posts
import ./privacy  // so that its claims are proved
import ./receipts
import ./state { database, State }
import ./talk

// **Keys.** Only a receipt or a POST is ever checked against a village's key, and only a notice
// is signed with it.
claim never uses receipts.is_genuine except [Custody.take_receipt, State.rules]
claim never uses receipts.is_signed_by except [posts.hand_in]
claim never uses receipts.sign_notice except [manifests.list_notices]

data Options is cli.Cli {
  listen: net.Address,  // where staff and buses connect
  data: cli.File,       // the folder that holds the messages and the timetable
}

// A call saves all of its copies' routes in one change. If that were refused for its size, the bus
// could never be loaded.
const store_options: saved_state.Options = saved_state.Options { max_change_bytes: system.no_limit }

fn upgrade_data() {
  database.change(rules.no_caller(), (state, tx) => {
    tx.allow_when_full()
    commands.upgrade(edit state)
  })
}

fn serve(address: net.Address, tokens: access.Tokens) {
  has_listened = listener.serve(
    address.host,
    address.port,
    talk.options,
    port => Console.line("listening on {address.line_with_port(port)}"),
    connection => talk.handle_connection(edit connection, tokens),
    talk.send_goodbye,
  )
  if not has_listened { tasks.quit(1) }
}

fn main() {
  system.private_file_modes()  // so that this machine's other users can't read what it saves
  options = cli.read<Options>("depot")
  tokens = access.tokens_from_env()
  with saved_state.Store = saved_state_disk.open_in(database, options.data.path(), store_options) {
    database.upkeep().run(() => {
      upgrade_data()
      serve(options.listen, tokens)
    })
  }
}
