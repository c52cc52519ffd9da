// The names of technicians, turbines and boats.

const max_name_size = 32

// A name has no capitals, so that one person can't be counted under two spellings.
pub type Name = Text
  where 1 <= it.size <= max_name_size and it.bytes.all(byte => byte is 'a'..='z' | '0'..='9' | '-')
