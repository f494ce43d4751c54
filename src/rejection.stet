// Why a request was refused. The client is sent `ERR`, the case's name and its explanation.
pub table Rejection | explanation: Str {
  unknown_command   | "that isn't a command"
  bad_arguments     | "that command takes a different number of words"
  bad_name          | "a name is one printable word of up to 64 bytes"
}

pub fn Rejection.line(self) -> Text { "ERR {@name} {@explanation}\n" }
