// Why a request was rejected. The client gets "ERR" and the case's name.
pub type Rejection =
  | syntax  // The line isn't a command, or an argument is malformed or out of range.
  | quota   // The depot already has as many of those as it allows.
