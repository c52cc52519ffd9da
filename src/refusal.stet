// Why a request was refused. A request that's refused changes nothing.
pub type Refusal = unknown_command | usage(Text) | bad_value(what: Text) | too_many(what: Text)

pub fn Refusal.reply(self) -> Text {
  match self {
    :unknown_command => "ERR unknown-command"
    :usage(form) => "ERR usage {form}"
    :bad_value(what) => "ERR bad {what}"
    :too_many(what) => "ERR too-many {what}"
  }
}
