// Why a request was rejected. The client gets "ERR", the case's name and its explanation.
pub table Rejection | explanation: Str {
  unknown           | "there's no such command"
  args              | "the command has the wrong number of arguments"
  bad               | "an argument is malformed or out of range"
  misplaced         | "the flaws overlap, or run past the end of the bobbin"
  missing           | "there's no such spindle or ball"
  loaded            | "there's still yarn to wind"
  unfinished        | "a spindle still has an unfinished ball"
  full              | "the shift has no room for this bobbin"
  long              | "the line is too long"
  busy              | "the server is too busy"
}
