// Keys, and how modifiers are translated. A mouse button is a key too, since it can be left stuck
// in the same way.
must not panic

import json { Json }

const max_name_size = 32

// The relay passes any name on, so it needs no list of every keyboard's keys.
pub type Key = Text where is_key_name(it)

fn is_key_name(name: Str) -> Bool {
  1 <= name.size <= max_name_size and name.bytes.all(byte => byte is 'a'..='z' | '0'..='9' | '-')
}

pub fn is_button(key: Key) -> Bool { key.starts_with("mouse-") }

// `meta` is the Windows key, or a Mac's Command key.
pub table Modifier | left: Key    | right: Key {
  shift            | "left-shift" | "right-shift"
  ctrl             | "left-ctrl"  | "right-ctrl"
  alt              | "left-alt"   | "right-alt"
  meta             | "left-meta"  | "right-meta"
}

pub fn is_modifier(key: Key) -> Bool {
  claim result
    == (key is "left-shift" | "left-ctrl" | "left-alt" | "left-meta" | "right-shift" | "right-ctrl"
      | "right-alt" | "right-meta")

  Modifier.all.any(modifier => key == modifier.left or key == modifier.right)
}

// What each of the desk's modifiers becomes on one machine. Two may become the same one.
pub data Translation is Json {
  shift: Modifier = :shift,
  ctrl: Modifier = :ctrl,
  alt: Modifier = :alt,
  meta: Modifier = :meta,
}

pub fn Translation.apply(self, key: Key) -> Key {
  claim if is_modifier(key) { is_modifier(result) } else { result == key }

  for modifier in Modifier.all {
    if key == modifier.left { return @target_of(modifier).left }
    if key == modifier.right { return @target_of(modifier).right }
  }

  key
}

fn Translation.target_of(self, modifier: Modifier) -> Modifier {
  match modifier {
    :shift => @shift
    :ctrl => @ctrl
    :alt => @alt
    :meta => @meta
  }
}
