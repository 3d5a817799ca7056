// Why a request was refused. The client gets "error" and the case's name, and nothing has changed.
pub type Refusal =
  | bad_request  // There's no such command, or it has the wrong arguments.
