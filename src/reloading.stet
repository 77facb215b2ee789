// Follows the layout file as she edits it. `settings.on_reload` won't do, since it goes by a file's
// size and time, and a save can keep both.
import io
import net { Reload }
import tasks
import ./hub { Hub }
import ./layout { Layout }

const check_interval = 1s
const restless_checks_to_log = 5

// What one look at the file finds. Each part is none if it can't be had.
pub data Look { stat: io.Stat?, contents: List<u8>? }

pub fn look_at(file: Path) -> Look {
  stat = io.stat(file) catch _ { none }
  if stat?.kind != :file { return Look { stat, contents: none } }  // A read would drain a pipe.
  Look { stat, contents: io.read(file) catch _ { none } }
}

fn Look.is_passed_over(self) -> Bool { @stat?.kind == :pipe or @contents?.size == 0 }

// Whether the file seems to be whole. Its contents haven't changed since the check before, or else
// it has taken another's place, as by a rename.
fn Look.is_settled(self, before: Look) -> Bool {
  self == before
    or (@contents is not none and @contents == before.contents)
    or (@stat is some(new) and before.stat is some(past) and not new.is_same_file(past))
}

// Takes up or refuses the layout after each save or SIGHUP, until it's canceled. `at_start` is how
// the file looked just before its first load.
pub fn follow_layout(file: Path, machine_names: [Text], at_start: Look) {
  var reloader = Reloader { judged: at_start }, latest = copy at_start
  var sighups = 0, restless_checks = 0
  loop {
    signal = tasks.limit_waits(check_interval, () => Reload.wait(sighups))
    if tasks.is_canceled() { return }
    if signal is :again(total) {
      sighups = total
      reloader.judged = none
    }

    before = replace(edit latest, look_at(file))
    if signal is :again(_) or latest.is_settled(before) {
      restless_checks = 0
      reloader.judge(file, machine_names, latest)
    } else {
      restless_checks += 1
      if restless_checks == restless_checks_to_log { log_failure("the file keeps changing") }
    }
  }
}

type Reloader {
  judged: Look?,  // The version that was last taken up, refused or passed over.
  is_refused: Bool = false,
}

// A layout is only taken up once, since that ends a push. One that was refused is quietly tried
// again, as the fault may have been the disk's.
fn Reloader.judge(edit self, file: Path, machine_names: [Text], look: Look) {
  is_new = replace(edit @judged, look) != look
  if look.is_passed_over() {
    if is_new { log_failure("the file is empty, or is a pipe") }
    return
  }

  if not is_new and not @is_refused { return }
  found = load_or_refuse(file, machine_names) catch problem {
    if is_new { log_failure("{problem}") }
    @is_refused = true
    return
  }

  // If it was saved again meanwhile, there's no telling which version was read.
  if look_at(file) != look {
    @judged = none
    return
  }

  Hub.set_layout(found)
  @is_refused = false
  Log.line("reload: done")
}

fn load_or_refuse(file: Path, machine_names: [Text]) -> Layout {
  claim if succeeds { layout.load returned _ } else { Hub.refuse_layout called }

  layout.load(file, machine_names) catch problem {
    Hub.refuse_layout()
    fail problem
  }
}

fn log_failure(why: LogLine) {
  Log.line("reload: failed, so the last good value is kept: {why}")
}
