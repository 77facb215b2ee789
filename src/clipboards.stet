// Copied text. Each client's group has a clipboard of its own, with the latest text copied in it.
must not panic

import ./layout { Layout }

const max_short_text_size = 10_000

// The fields can't be changed, so a text always carries the group in which it was copied.
pub type Clip {
  pub readonly text: Frozen<Text>,
  pub readonly source: Text,
  pub readonly group: Text,
}

pub fn Clip.is_long(self) -> Bool { @text.value.size > max_short_text_size }

pub type Clipboards {
  pub readonly latest: Map<Text, Clip> = Map(),
  // For each machine that has been sent a group's latest text, that group.
  sent: Map<Text, Text> = Map(),
}
  claim every group, clip in @latest { clip.group == group }

pub fn Clipboards.new() -> Clipboards { Clipboards {} }

pub fn Clipboards.store(edit self, group: Str, source: Str, take text: Text) {
  @latest[group] = Clip { text: Frozen.of(text), source, group }
  @sent.retain((_, sent_group) => sent_group != group)
}

// Returns the group's latest text, unless the machine has it already.
pub fn Clipboards.news_for(self, machine: Str, group: Str) -> read Clip? {
  clip = try @latest.get(group)
  if clip.source == machine or @sent.get(machine) == group { none } else { clip }
}

pub fn Clipboards.mark_sent(edit self, machine: Str, clip: Clip) { @sent[machine] = clip.group }

// What was sent on a connection that has ended may never have arrived.
pub fn Clipboards.mark_unsent(edit self, machine: Str) { @sent.swap_remove(machine) }

// Forgets each text whose machine is no longer in the group where it was copied.
pub fn Clipboards.forget_regrouped(edit self, layout: Layout) {
  @latest.retain((group, clip) => layout.group_of(clip.source) == group)
}
