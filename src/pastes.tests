// Plays random sessions of typing and copying, in which the machines read at their own pace, and
// judges where each text falls among the other lines that a machine is sent.
import ./helpers { collect_all }
import ./layout { Layout, Profile }
import ./protocol
import ./relay { Delivery, Relay }
import ./screens { Extent, ScreenId }

type Name = a | b | c

table DeskKey | text: Str {
  letter      | "v"
  backspace   | "backspace"
  button      | "mouse-left"
  ctrl        | "left-ctrl"
}

type Step =
  | down(DeskKey)
  | up(DeskKey)
  | jump(Name)
  | copy_text(Name, is_long: Bool)
  | read_once(Name)
  | catch_up(Name)
  | redial(Name)
  | spoil_layout
  | describe(is_b_acmes: Bool)

data Copied { number: Int, source: Text, is_long: Bool }

// The shortest long text, or the longest that isn't.
fn Copied.text(self) -> Text {
  "{@number}".pad_end(if @is_long { 10_001 } else { 10_000 })
}

// A machine, as of the last line that it was sent.
data Laptop {
  is_dismissed: Bool = false,
  typing: Set<Text> = Set(),  // The keys and buttons that are down, apart from modifiers.
  last_text: Int? = none,
  lines_sent: Int = 0,         // Apart from texts.
  lines_before_text: Int = 0,  // How many it was to be sent when its group's text came.
}

type Studio {
  relay: Relay = Relay(Layout {}),
  laptops: Map<Text, Laptop> = Map(),
  texts: Map<Text, Copied> = Map(),  // By group.
  copies: Int = 0,
  fingers: Set<Text> = Set(),
  is_b_acmes: Bool = false,
  is_file_bad: Bool = false,
}

fn Studio.new() -> Studio {
  var studio = Studio {}
  studio.describe()
  for name in Name.all { studio.dial_in(name.name) }
  studio.take_step(:jump(:c))
  studio
}

// ## What happens

fn Studio.take_step(edit self, step: Step) {
  match step {
    :down(key) => {
      @fingers.add(key.text)
      @relay.handle(:down(key.text))
    }
    :up(key) => {
      @fingers.swap_remove(key.text)
      @relay.handle(:up(key.text))
    }
    :jump(name) => @relay.handle(:jump(ScreenId { machine: name.name, number: 1 }))
    :copy_text(name, is_long) => @copy_text(name.name, is_long)
    :read_once(name) => @read_once(name.name)
    :catch_up(name) => @catch_up(name.name)
    :redial(name) => {
      @relay.set_screens(name.name, [])
      @catch_up(name.name)
      @relay.remove_machine(name.name)
      @dial_in(name.name)
    }
    :spoil_layout => {
      @is_file_bad = true
      @relay.refuse_layout()
    }
    :describe(is_b_acmes) => {
      if replace(edit @is_b_acmes, is_b_acmes) != is_b_acmes { @regroup_b() }
      @describe()
    }
  }
}

fn Studio.group_of(self, name: Str) -> Text {
  if name != "b" or @is_b_acmes { "acme" } else { "globex" }
}

fn Studio.describe(edit self) {
  machines = Map.of(Name.all, name => (copy name.name, Profile { group: @group_of(name.name) }))
  @relay.set_layout(Layout { machines })
  @is_file_bad = false
}

fn Studio.dial_in(edit self, name: Str) {
  expect @relay.add_machine(name)
  @relay.set_screens(name, [Extent { width: 1, height: 1 }])
  @laptops[name] = Laptop {}
}

fn Studio.copy_text(edit self, source: Str, is_long: Bool) {
  @copies += 1
  copied = Copied { number: @copies, source, is_long }
  @relay.store_copy(source, copied.text())
  if @laptops[source].is_dismissed { return }
  @texts[@group_of(source)] = copied
  for name in @laptops.keys() {
    if @group_of(name) == @group_of(source) { @note_new_text(name) }
  }
}

fn Studio.regroup_b(edit self) {
  @laptops["b"].is_dismissed = true
  @texts.retain((_, copied) => copied.source != "b")
  @note_new_text("b")
}

fn Studio.note_new_text(edit self, name: Str) {
  var preview = copy @relay
  waiting = collect_all(edit preview, name).sum(delivery => delivery.messages.size)
  @laptops[name].lines_before_text = @laptops[name].lines_sent + waiting
}

// ## What the machines are sent

// Whether a machine lacks its group's text, and could be sent it now.
fn Studio.is_text_free(self, name: Str) -> Bool {
  laptop = @laptops[name]
  @texts.get(@group_of(name)) is some(copied)
    and copied.source != name
    and copied.number != laptop.last_text
    and not @is_file_bad
    and laptop.lines_sent >= laptop.lines_before_text
    and (not copied.is_long or laptop.typing.is_empty())
}

fn Studio.read_once(edit self, name: Str) {
  delivery = @relay.collect(name)
  if delivery.clip is some(clip) {
    expect @is_text_free(name)
    copied = @texts[@group_of(name)]
    expect clip.text.value == copied.text()
    @laptops[name].last_text = copied.number
  }

  for line in protocol.delivery_lines(Delivery { ..delivery, clip: none }).lines() {
    words = line.words().list()
    if words[0] is "down" | "enter" { expect not @is_text_free(name) }
    if words is ["down", key] and key != "left-ctrl" { @laptops[name].typing.add(key) }
    if words is ["up", key] { @laptops[name].typing.swap_remove(key) }
    @laptops[name].lines_sent += 1
  }
}

fn Studio.has_lines(self, name: Str) -> Bool {
  var preview = copy @relay
  delivery = preview.collect(name)
  delivery.clip is not none or not delivery.messages.is_empty()
}

fn Studio.catch_up(edit self, name: Str) {
  while @has_lines(name) { @read_once(name) }

  // Input goes on while a text waits, and the text waits no longer than it has to.
  if @relay.focus()?.screen.machine == name { expect not @is_text_free(name) }
  expect @laptops[name].typing.all(key => @fingers.has(key))
}

test "each text comes at its turn as she types" (
  rounds: List<(DeskKey, Step, Bool, Step, DeskKey, Step)>,
) {
  var studio = Studio()
  for (pressed, before, is_long, after, released, last) in rounds {
    for step in [Step.down(pressed), before, :copy_text(:a, is_long), after, :up(released), last] {
      studio.take_step(step)
    }
  }

  for name in Name.all { studio.catch_up(name.name) }
}

test "each text comes at its turn in any run of steps" (steps: List<Step>) {
  var studio = Studio()
  for step in steps { studio.take_step(step) }
  for name in Name.all { studio.catch_up(name.name) }
}
