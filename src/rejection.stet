// Why a request was rejected. The client gets "ERR" and the case's name.
pub type Rejection =
  | syntax      // The line isn't a command, or an argument is malformed or out of range.
  | denied      // The token is wrong, or the command isn't for this kind of caller.
  | busy        // The client should connect again later.
  | down        // The store failed, so a write may or may not have been saved.
  | quota       // The depot already has as many of those as it allows, in all or from that village.
  | exists      // That name is taken by something different.
  | no_village  // There's no such village.
  | no_bus      // The bus has no box.
  | no_trip     // There's no such trip.
  | no_message  // There's no such message or pickup, or it isn't on that trip's manifest.
  | stops       // The stops don't make a trip, or a trip that's called for starts elsewhere.
  | times       // A trip's times are out of order, in the past, or over a year away.
  | overlap     // The bus is on another trip at that time, or its box has a later trip's load.
  | loaded      // More than that capacity is already planned for one of the bus's trips.
  | canceled    // The trip has been canceled.
  | not_yours   // The trip is another bus's.
  | early       // The trip leaves in over an hour, or the bus has another to finish first.
  | departed    // The trip should have left over an hour ago, or its bus is back from it.
  | forged      // The signature isn't the village's for that message.

// After these the connection is closed, since what the client sent next may not be a command.
pub fn Rejection.ends_connection(self) -> Bool { self is :syntax | :denied | :busy | :down }
