test "each modifier is translated, and keeps its side" {
  translation = Translation { shift: :ctrl, ctrl: :alt, alt: :meta, meta: :shift }
  (from, to) = each(("shift", "ctrl"), ("ctrl", "alt"), ("alt", "meta"), ("meta", "shift"))
  side = each("left", "right")
  expect translation.apply("{side}-{from}") == "{side}-{to}"
  expect translation.apply(from) == from
}

test "by default, no key is changed" {
  key: Key = each("a", "left-shift", "right-ctrl", "left-alt", "right-meta")
  expect Translation {}.apply(key) == key
}
