// Why a request was refused. A request that's refused changes nothing.
pub type Refusal =
  | denied     // The first line isn't HELLO with a valid token.
  | try_later  // Too many wrong tokens have come from this address.
  | unknown_command
  | usage(form: Text)  // The command has the wrong number of words.
  | bad_value(what: Text)  // A word is malformed or out of range.
  | forbidden  // The caller's role may not do that.
  | unknown(name: Text)  // The coordinator hasn't entered that technician, turbine or boat.
  | name_taken(name: Text)  // Another kind of place has that name.
  | bad_transfer  // A transfer has to be between a boat and a turbine, or a boat and the port.
  | in_future  // The report's time hasn't come yet.
  | not_ashore(name: Text)  // Only someone who is confirmed ashore can leave the roster.
  | too_many(what: Text)

pub fn Refusal.reply(self) -> Text {
  claim result.starts_with("ERR ")

  match self {
    :denied => "ERR denied"
    :try_later => "ERR try-later"
    :unknown_command => "ERR unknown-command"
    :usage(form) => "ERR usage {form}"
    :bad_value(what) => "ERR bad {what}"
    :forbidden => "ERR forbidden"
    :unknown(name) => "ERR unknown {name}"
    :name_taken(name) => "ERR name-taken {name}"
    :bad_transfer => "ERR bad transfer"
    :in_future => "ERR in-future"
    :not_ashore(name) => "ERR not-ashore {name}"
    :too_many(what) => "ERR too-many {what}"
  }
}
