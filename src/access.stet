// Who is on a connection, and what they may ask for.
import net
import server/auth_throttle
import server/config
import ./protocol { Request }
import ./rejection { Rejection }
import ./units { Name }

pub type Caller = staff | bus(Name)

// A bus's token is listed under the bus's name.
pub type Tokens { staff: config.Tokens, buses: config.Tokens }

pub fn tokens_from_env() -> Tokens {
  staff = config.tokens_from_env("STAFF_TOKENS")
  buses = config.tokens_from_env("BUS_TOKENS")
  if staff.overlaps(buses) { fail config.exit_error(2, "a bus can't have a staff token") }
  if buses.names().any(name => Name.of(name) is none) {
    fail config.exit_error(2, "BUS_TOKENS has a name that no bus can have")
  }

  Tokens { staff, buses }
}

// Checks the first line of a connection.
pub fn sign_in(socket: net.Conn, line: [u8], tokens: Tokens) -> Caller {
  text = line.utf8() else fail Rejection.denied
  match text.words().list() {
    ["AUTH", "staff", token] => {
      _ = owner_of(socket, token, tokens.staff)
      :staff
    }
    ["AUTH", "bus", token] => {
      name = owner_of(socket, token, tokens.buses)
      :bus(Name.of(name) else panic("the names were checked at startup"))
    }
    else => fail Rejection.denied
  }
}

fn owner_of(socket: net.Conn, token: Str, tokens: config.Tokens) -> Text {
  match auth_throttle.verify_token_text(socket, token, tokens) {
    :valid(name) => name
    :invalid => fail Rejection.denied
    :try_later => fail Rejection.busy
  }
}

pub fn Caller.may_send(self, request: Request) -> Bool {
  match request {
    :command(:set_village(_, _) | :set_box(_, _) | :add_trip(_, _, _) | :cancel_trip(_)) =>
      self is :staff
    :command(:call(_, _)) | :fetch(_, _) | :notices(_, _) => self is :bus(_)
    // It's the signature that counts, and not who brings it.
    :post(_) | :command(:accept_post(_, _) | :receipt(_, _)) => true
    :send(_, _) | :command(:accept(_, _, _)) => self is :staff
    :command(:allow(_, _)) | :query(:pickups) => self is :staff
    :query(:loads(_) | :status(_) | :stranded) => self is :staff
  }
}
