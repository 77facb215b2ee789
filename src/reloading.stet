// Follows the layout file as she edits it. `settings.on_reload` won't do, since it goes by a file's
// size and time, and a save can keep both.
import io
import net { Reload }
import tasks
import ./hub { Hub }
import ./layout { Layout }

const check_interval = 1s
const restless_checks_to_log = 5

// What one look at the file finds. Each part is none if it can't be had.
pub data Look { stat: io.Stat?, contents: List<u8>? }

pub fn look_at(file: Path) -> Look {
  stat = io.stat(file) catch _ { none }
  if stat?.kind != :file { return Look { stat, contents: none } }  // A read would drain a pipe.
  Look { stat, contents: io.read(file) catch _ { none } }
}

fn Look.is_passed_over(self) -> Bool { @stat?.kind == :pipe or @contents?.size == 0 }

// Whether the file seems to be whole. Its contents haven't changed since the check before, or else
// it has taken another's place, as by a rename.
fn Look.is_settled(self, before: Look) -> Bool {
  self == before
    or (@contents is not none and @contents == before.contents)
    or (@stat is some(new) and before.stat is some(past) and not new.is_same_file(past))
}

// Takes up or refuses the layout after each save or SIGHUP, until it's canceled. `at_start` is how
// the file looked just before its first load.
pub fn follow_layout(file: Path, machine_names: [Text], at_start: Look) {
  var reloader = Reloader { file, machine_names, latest: at_start, judgment: :closed(at_start) }
  loop {
    signal = tasks.limit_waits(check_interval, () => Reload.wait(reloader.sighups))
    if tasks.is_canceled() { return }
    if signal is :again(total) { reloader.obey_sighup(total) } else { reloader.check() }
  }
}

type Reloader {
  file: Path,
  machine_names: [Text],
  latest: Look,
  judgment: Judgment,
  sighups: Int = 0,          // How many there have been.
  restless_checks: Int = 0,  // How many in a row have found the file still being written.
}

// What was last made of the file. Any other version of it has yet to be judged.
type Judgment =
  // This version was taken up or passed over. To take it up again would end a push.
  | closed(Look)
  // This version is quietly tried again, as the fault may have been the disk's.
  | failed(Look)
  // The file is to be judged again, even if it's unchanged.
  | reopened

fn Reloader.check(edit self) {
  before = replace(edit @latest, look_at(@file))
  if @latest.is_settled(before) { return @judge() }
  @restless_checks += 1
  if @restless_checks == restless_checks_to_log { log_failure("the file keeps changing") }
}

// A SIGHUP doesn't wait for the file to settle.
fn Reloader.obey_sighup(edit self, total: Int) {
  @sighups = total
  @latest = look_at(@file)
  @judgment = :reopened
  @judge()
}

// Takes up, refuses or passes over the latest version.
fn Reloader.judge(edit self) {
  @restless_checks = 0
  if @judgment is :closed(look) and look == @latest { return }
  if @latest.is_passed_over() {
    log_failure("the file is empty, or is a pipe")
    @judgment = :closed(@latest)
    return
  }

  found = load_or_refuse(@file, @machine_names) catch problem {
    if @judgment != :failed(@latest) { log_failure("{problem}") }
    @judgment = :failed(@latest)
    return
  }

  // If it was saved again meanwhile, there's no telling which version was read.
  if look_at(@file) != @latest {
    @judgment = :reopened
    return
  }

  Hub.set_layout(found)
  @judgment = :closed(@latest)
  Log.line("reload: done")
}

fn load_or_refuse(file: Path, machine_names: [Text]) -> Layout {
  claim if succeeds { layout.load returned _ } else { Hub.refuse_layout called }

  layout.load(file, machine_names) catch problem {
    Hub.refuse_layout()
    fail problem
  }
}

fn log_failure(why: LogLine) {
  Log.line("reload: failed, so the last good value is kept: {why}")
}
