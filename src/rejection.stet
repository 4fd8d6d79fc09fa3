// Why a request was rejected. The client gets "ERR", the word and the explanation.
pub table Rejection | word: Str    | explanation: Str {
  unknown           | "unknown"    | "there's no such command"
  args              | "args"       | "the command has the wrong number of arguments"
  bad               | "bad"        | "an argument is malformed or out of range"
  misplaced         | "misplaced"  | "the flaws overlap, or run past the end of the bobbin"
  missing           | "missing"    | "there's no such spindle or ball"
  no_order          | "missing"    | "there's no such order"
  filled            | "filled"     | "the order has been filled"
  loaded            | "loaded"     | "there's still yarn to wind"
  unfinished        | "unfinished" | "a spindle still has an unfinished ball"
  open              | "open"       | "an order is still open"
  full              | "full"       | "the shift has no room for this bobbin"
  too_many_orders   | "full"       | "the shift has no room for another order"
  long              | "long"       | "the line is too long"
  busy              | "busy"       | "the server is too busy"
}
