// Keys. A mouse button is a key too, since it can be left stuck in the same way.
must not panic

const max_name_size = 32

// The relay passes any name on, so it needs no list of every keyboard's keys.
pub type Key = Text where is_key_name(it)

fn is_key_name(name: Str) -> Bool {
  1 <= name.size <= max_name_size and name.bytes.all(byte => byte is 'a'..='z' | '0'..='9' | '-')
}
