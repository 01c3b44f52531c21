// Why a request was refused. A refused request changes nothing.

pub type Code =
  | unknown        // There's no such command.
  | syntax         // A word or a line is malformed, or out of range.
  | login          // The connection didn't begin with a valid LOGIN.
  | forbidden      // This user may not do that.
  | missing        // There's no such client, project, entry, adjustment or invoice.
  | no_terms       // Work can't be priced, for lack of overtime rules, a contract or a rate.
  | outside        // A time isn't inside the week or the entry.
  | no_week        // The connection has no week open.
  | full           // The request is over one of the quotas.
  | unresolved     // The draft has overlaps or gaps, or a week holds up an invoice.
  | empty          // There's no line to put on an invoice.
  | closed         // The week is closed or the invoice is void, so that can't be changed.
  | not_closed     // The week has no statement yet.
  | not_adjusting  // The week isn't in adjustment mode.
  | busy           // The server has no time for the request.

// The client gets "ERR", the code and the explanation.
pub data Refusal { code: Code, explanation: Text }

pub fn Refusal.new(code: Code, explanation: Str) -> Refusal { Refusal { code, explanation } }

pub fn Refusal.reply(self) -> Text { "ERR {@code.name.replace("_", "-")} {@explanation}" }
