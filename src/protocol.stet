// Parses a line into a request. README.md describes the protocol.
import ./name { Name }
import ./refusal { Refusal }

pub type Command = add_technicians(List<Name>)

// Returns the token in a connection's first line.
pub fn parse_hello(line: [u8]) -> Text {
  text = line.utf8() else fail Refusal.denied
  ["HELLO", token] = text.words().list() else fail Refusal.denied
  token
}

pub fn parse(line: [u8]) -> Command {
  text = line.utf8() else fail Refusal.unknown_command
  words = text.words().list()
  verb = words.first() else fail Refusal.unknown_command
  arguments = words[1..]
  match verb {
    "TECH" => {
      if arguments.is_empty() { fail Refusal.usage("TECH name...") }
      :add_technicians(arguments.map(word => parse_name(word)))
    }
    else => fail Refusal.unknown_command
  }
}

fn parse_name(word: Str) -> Name {
  Name.of(word.lower_ascii()) else fail Refusal.bad_value("name")
}
