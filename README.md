# One Keyboard, Many Machines

This relay lets you use one mouse and keyboard for several computers, as a consultant might who has three clients' laptops on her desk. When you move the pointer off the edge of one screen, it appears on the next, whatever their sizes, and your typing goes with it. No key is left stuck down on the computer that you leave. Copied text follows you too, but only between computers that belong to the same client.

The relay is a TCP server, and two kinds of program connect to it. The *desk* reads the real mouse and keyboard, and tells the relay what they do. A *machine* is one of the computers. It tells the relay its screens' sizes, and acts on the input that it's sent. Those programs aren't part of this project, but [the protocol](#the-protocol) is plain enough to speak from a shell.

## Running it
You need a *layout*, which is a file that says how the screens are arranged, and a secret *token* for the desk and for each machine. From the top of this project, this builds the relay and starts it with a sample layout:

```sh
stet build
export DESK_TOKEN=demo-token-for-desk
export MACHINE_TOKENS=acme-pc:demo-token-acme-pc,acme-mac:demo-token-acme-mac,globex:demo-token-globex
tmp/main --listen 127.0.0.1:24800 --layout layout.example.json
```

To try it, play two machines and the desk from bash, in another terminal. The PC copies some text. The desk types on the PC, moves the pointer over to the Mac, and presses Ctrl+V. The last line prints what each machine was sent.

```bash
relay=/dev/tcp/127.0.0.1/24800
exec 3<>$relay; echo 'machine demo-token-acme-pc 1920x1080' >&3; sleep 0.2; echo 'copied "hello"' >&3
exec 4<>$relay; echo 'machine demo-token-acme-mac 3024x1964' >&4; sleep 0.2
exec 5<>$relay; printf '%s\n' 'desk demo-token-for-desk' 'jump acme-pc/1' 'down a' 'move 1000 0' 'down left-ctrl' 'down v' >&5
head -6 <&3; echo; head -6 <&4
```
```text
welcome acme-pc
release-all
enter 1 960 540
down a
up a
leave

welcome acme-mac
release-all
clipboard "hello"
enter 1 40 982
down left-meta
down v
```

The PC is sent the release of `a` as the pointer leaves, though the desk is still holding it. The Mac is sent the PC's text, and gets Command in place of Ctrl.

For real use:
- Make each token with `openssl rand -hex 16`. A token has to be 16 to 512 bytes with no white space, or the relay exits with code 2. `MACHINE_TOKENS` can also be a JSON object from tokens to names.
- Add `--cert FILE --key FILE` to require TLS. Without it, anyone on the network can read the tokens, the keystrokes and the copied text.
- Set `--timeout` to how long a client may be silent, if 10s doesn't suit you.
- If you move the program, keep the TLS helper that's built beside it in the same folder.

## The protocol
Each message is a line of UTF-8. There's one desk at a time, and one connection for each machine. Each of them has to send something, such as `ping` (answered by `pong`), more often than the timeout.

A screen is written `NAME/N`, so `globex/2` is the second screen that the machine globex reported. A key's name has up to 32 lower-case letters, digits and hyphens, as in `a` or `page-up`. A mouse button is a key whose name begins `mouse-`, such as `mouse-left`. The *modifiers* are the eight keys made of `left-` or `right-` and `shift`, `ctrl`, `alt` or `meta` (Windows or Command). The layout can translate those, and the relay passes every other name on unchanged.

Sizes and distances go up to a million pixels. A line can have 1,024 bytes, or 4 MiB for `copied`.

| The desk sends | |
|-|-|
| `desk TOKEN` | Its first line, answered by `welcome` |
| `move DX DY` | Moves the pointer by that many pixels, to the right and down |
| `jump NAME/N` | Puts the pointer in the middle of a screen |
| `down KEY`, `up KEY` | Presses or releases a key or a mouse button |
| `scroll DX DY` | Turns the wheel |
| `lock`, `unlock` | Keeps the pointer on its machine, or lets it leave again |

| The desk is sent | |
|-|-|
| `focus NAME/N` | This screen has the pointer. A focus line is sent at first, and whenever what it says changes |
| `focus none` | No screen is connected, so the pointer is nowhere, and input is dropped |
| `focus NAME/N paused` | You didn't put the pointer here, so input is [paused](#pauses) |
| `focus NAME/N locked` | The pointer is locked to this machine |
| `layout refused`, `layout ok` | The layout file has been [refused](#editing-it), or that has ended. A desk that signs in during a refusal is told just after its first focus line |
| `error no-such-screen`, `error too-many-keys` | A `jump` or a `down` was refused. Up to 256 keys can be down |
| `error paused` | A `lock` was refused, since input is paused or there's no pointer |

| A machine sends | |
|-|-|
| `machine TOKEN WxH…` | Its first line, with its screens' sizes, answered by `welcome NAME` |
| `screens WxH…` | Its screens have changed. There may be none |
| `copied "TEXT"` | You have just copied this, as a JSON string. Never report text that came from the relay, or that was there before this connection's `welcome` |

| A machine is sent | |
|-|-|
| `release-all` | Lift any key that an earlier connection left down. Do that too whenever the relay is lost |
| `enter N X Y`, `move N X Y`, `leave` | The pointer has arrived on screen N, moved or gone. X and Y count from that screen's top left corner |
| `down KEY`, `up KEY`, `scroll DX DY` | Input. The machine does its own auto-repeat |
| `clipboard "TEXT"` | Put this JSON string on the clipboard |

Before it hangs up, the relay sends a machine its releases, and then sends any client `bye` and one of `bad-line`, `too-long`, `bad-token`, `already-connected`, `try-later`, `silent`, `too-slow`, `regrouped` and `shutting-down`.

## The layout
The layout is a JSON file. [layout.example.json](layout.example.json) shows every field, and all are optional.

- `rows` lists screens from left to right, and `columns` from top to bottom. A screen can be in one row and one column. Neighbors share a whole edge, whatever their sizes, and a screen that isn't connected is passed over.
- A machine's `group` is the client that it belongs to. A machine without one shares no text. If you change this, the machine is sent `bye regrouped`, and dials in again.
- A machine's `modifiers` says what the desk's `shift`, `ctrl`, `alt` and `meta` become there.
- A machine's `resist` and `corner` [guard its borders](#guarded-borders). Each is a whole number from 0 to 1,000,000, written with no point or exponent, and is 0 by default.

### Editing it
The relay takes up an edit within five seconds, even one that keeps the file's size and time, or at once on SIGHUP. A file that's empty, still being written or a pipe is passed over.

If the file is wrong, missing or unreadable, the relay logs why, and the layout is *refused* until it next takes up a good one. Meanwhile the pointer and the keys go on under the last good layout, and copies are taken in, but no machine is sent any text. A wrong layout at startup stops the relay.

## The finer points
### Pauses
The pointer can come to a machine without your putting it there, as when the relay has just started, or the machine that had it has gone. What you're typing may then be meant for another client, so input is *paused*, and presses and scrolling are dropped.

A `jump` ends the pause, and so do moves that add up to 100 pixels across or down, either way. They're added with their signs, and count in full even where an edge or a guard stops the pointer. They don't count while there's no pointer, and they start from zero each time that it's forced onto a machine.

### Modifiers follow the pointer
If you keep your finger on Ctrl as you cross to another machine, by a move or a `jump`, it works there too. Straight after `enter`, that machine is sent `down` for each modifier that you're holding, in the order that you pressed them, whatever its group. Each is translated for that machine, and is then like any key that you pressed there. Two modifiers that become the same key press it once, until both are up. Other keys and mouse buttons don't follow.

A machine that the pointer enters during a pause is sent no presses, unless that same move or `jump` ends the pause.

### When text is sent
A machine is sent its group's latest text when the pointer enters it, or as soon as that's copied if the pointer is there. The text goes behind all input that reached the relay before it did, so a paste never puts in text that you only copied afterwards. It goes ahead of later presses, unless it's long and has to wait.

A *long* text has over 10,000 bytes. It waits while that machine has been sent `down`, and not yet `up`, for any key or button but a modifier, so that no key repeats while the text is on its way. Input goes on meanwhile. The text goes once the last of them is up, before any later press, or before the next `enter` if the pointer leaves first. A text that's waiting still obeys a change of group or a refused layout.

What a machine reports takes effect within a second, even while it's being sent a text, and that text isn't cut short.

### Guarded borders
A *border* is an edge where a move would take the pointer to another machine, and a *guard* keeps you from crossing one by accident. Edges between one machine's own screens are never guarded, and no guard stops a `jump`.

In three cases a border stops the pointer outright, as the end of a row does. The move's other direction still applies.
- **A drag** lasts from when the machine is sent `down` for a mouse button until it's sent the `up`.
- **A lock** lasts from `lock` until `unlock`. It goes along with a `jump`, and outlasts a layout edit and the desk's connection. If the pointer is forced off its machine, the lock ends and input is paused.
- **A corner** lets you fling the pointer at a close button. With `"corner": N`, a machine can't be left by the first N or last N pixels of its screen's edge. If N is above 0, a border along the row also stops a move whose DY would take the pointer into a corner of the screen that it would leave, or beyond the top or bottom.

Otherwise a machine with `"resist": N` takes N extra pixels to leave. The pointer stays on the last pixel, and the rest of each move adds to a *push*. There's one push across, and one up or down. When a push exceeds N, the pointer crosses and travels as far as the excess, so N + 1 reaches the next screen's first pixel. Each further border in that move is judged afresh, by the machine that it would leave.

A push goes back to zero when a move goes the opposite way, which moves the pointer at once, or is stopped outright in that direction. Both pushes do when the pointer changes screen, its screen changes size, a `jump` succeeds, a machine is sent `down` for anything but a modifier that follows the pointer, or a layout is taken up. Nothing else ends a push. Resistance and corners apply during a pause too.

## Limits
### Typing and the pointer
- If the machine that you aim at has just gone, your typing may go to another client's. A refused `jump` leaves the pointer where it was, a move passes over the missing screen, and neither pauses input.
- A modifier that you hold through a pause isn't pressed when that ends, if the pointer is still on the same machine. You have to press it again.
- The pointer doesn't turn a corner where a screen is missing. If the only screen that joins a row to a column is disconnected, it takes a `jump` to get from one to the other.

### Which text a machine has
- After you edit the layout, text follows the old groups for a second or two, and for as long as the file is empty, still being written or a pipe. Text that's already being sent isn't called back.
- Of two overlapping copies in a group, the one that finishes arriving last wins. So a long text that's still on its way from one machine replaces a short one that you have since copied on another.
- Two copies that cross, as when one machine is sent a text while its own is still on its way, leave each machine with the other's text until you copy again.
- A machine that dials in again is sent its group's text again, however old, which overwrites whatever you copied there meanwhile.
- The machine where a text was copied is never sent that text, even after it restarts.

### When a paste puts in an earlier text
- A paste that beats a long copy to the relay puts in the text before it.
- A copy that's over 4 MiB is lost, so a paste puts in the text before it. The machine that sent it is sent `bye too-long`.
- A text that's replaced before its turn may be skipped, so a paste that was waiting gets an earlier one.
- A paste gets an earlier text while a long one is waiting for another key to come up.

### Slow links
- A machine's input waits behind a long text that it's already being sent, and that includes a modifier's release.
- A long text can keep a machine on a slow link out of use. It's sent away as too slow, dials in again and is sent the same text.
- A long text can delay everyone's messages by some milliseconds.

## What's proved
Stet's compiler proves the rules in this section for every input. The rules on keys, the pointer and text are about the messages that the relay prepares for each machine, and not about sending them.

One exception runs through these rules. A machine that's too slow loses its screens, even during a drag or a lock, or just as you jump to it. The pointer is then forced off it, and input is paused.

### Keys
- **No key is stuck.** A key is only down on a machine while the pointer is there and you're holding it. So its release is prepared as soon as you let go, the pointer leaves, or the machine loses its screens.
- **Presses and scrolling go only to the machine under the pointer,** and nowhere during a pause. Only the desk causes any. Outside a pause each does go there, once, except for a press when that key is down already, or when 256 are.
- **Held modifiers follow the pointer.** When you take the pointer to another machine, it's given a press for each modifier that you're holding, translated, in the order that you pressed them. Two that become the same key take one press. If input is still paused, it's given none.
- **No other key or button is pressed on a machine** unless you press it while the pointer is there.
- **No long text comes between a key's press and its release,** unless that key is a modifier.
- **No message is taken back.** It waits, in order, until its machine's connection takes it or that machine goes.

### The pointer
- **The pointer is never lost.** It's on a pixel of a connected screen, if there is one.
- **Input pauses whenever the pointer comes to a machine without your putting it there,** as when the relay starts, or the machine that had it goes.
- **Only you end a pause.** A `jump` to a connected screen ends it, and so do moves that add up to 100 pixels across or down, either way. Nothing else does. Moves count from zero each time that the pointer is forced onto a machine, and only while there's a pointer.
- **No machine can take the pointer from another.** While its screen is still there, at the same size, only the desk moves it.
- **A drag or a lock keeps the pointer on its machine.** It leaves only if you jump, or the machine goes or loses its screens.
- **You're never trapped.** A `jump` to a connected screen puts the pointer there, whatever the guards.
- **You're never locked onto a machine that you didn't choose.** `lock` is refused if input is paused or there's no pointer, and otherwise works. The lock lasts until you send `unlock` or the pointer is forced off its machine.
- **A push against a border ends** when a `jump` succeeds, a machine is given a `down` for a key that you have just pressed, a layout is taken up, or the pointer's screen goes or is resized. Nothing else ends one but a move.
- **In one slide along a given line of screens, the pointer keeps its place in proportion.** A *slide* is the half of a move that goes along a row, or along a column. It loses no distance at an edge but the `resist` of each machine that it leaves. It only stops short at the end of the line, at a border that stops it outright, or at one that you haven't yet pushed through.

### Copied text
The groups in these rules are those of the last layout that the relay took up.
- **Text stays with its client.** It's only handed to a machine in the group where it was copied, even if a machine changes group while the text is on its way to the relay. The relay has to trust a machine not to report text from before its `welcome`.
- **No machine is handed text while the layout is refused.** If the relay tries to load the file and can't, the layout is refused until it takes up a good one. An empty file or a pipe isn't loaded, so it's never refused.
- **A paste never puts in text that you only copied afterwards.** A machine isn't handed a text until it has been handed every message that was prepared for it before the relay took that text in.
- **A copy makes no difference to what a machine outside the group is handed next,** or to the desk's focus.

### Connections
- **Nobody else can type, or pass for a machine.** Input is only taken from a connection that was accepted as the desk, by its token. A machine's screens, messages and text are only exchanged with a connection that was accepted as that machine, by its token.
- **The relay signals the connections after every change** that could give one something to send. A machine's connection then finds whatever is waiting for it.

### Checked at run time
The relay checks as it runs that a connection's machine is still in its table. Only a bug could make that false, and it would stop the relay. Nothing else in the rules can panic.

## What's only tested
- **Keys.** Only tests show what each modifier becomes, that a key stays down for as long as you hold it, and that keys are released when the desk goes. The same goes for held modifiers being pressed straight after `enter`, without ending a push.
- **Moves.** Only tests show which moves end a push, that a move gives each slide the right direction, screens, push and DY, and that it isn't held back when there's no drag or lock.
- **Text.** Only tests show that text does follow the pointer, that it goes ahead of later presses, which of two copies wins, and that a copy makes no difference outside its group later in a session.
- **The layout.** Reading the file, noticing an edit and finding that a file is wrong are only tested.
- **Signing in.** Reading and comparing tokens, refusing weak ones, allowing one connection at a time for the desk and for each machine, and TLS are only tested.
- **Lines.** Reading and sending them is only tested, and that includes telling machines where the pointer is, and telling the desk of a refusal or the lock. Nor is it proved that the relay's signal wakes the connections, or that hub.stet passes each call on unchanged.
- **Slow machines.** Only tests show that it takes over 10,000 waiting messages to be too slow, and that a machine's reports are taken in while it's being sent a text.
- **Ending a connection.** This is only tested, and that includes sending its last releases. No release can reach a machine whose connection has broken, which is what `release-all` is for.
- **The log.** Only tests show that text and keystrokes are kept out of it.

## The source
To check a change, run `stet prove --thorough` and then `stet test --thorough --scripts`. [NOTES.md](NOTES.md) has the rules that must always hold, and the small ones that this page leaves out.

| In src/ | What it has |
|-|-|
| main.stet | The flags, and starting up |
| talk.stet, access.stet | Signing a client in and saying goodbye, and the tokens |
| desk_session.stet, machine_session.stet | Serving the desk, and serving a machine |
| duplex.stet | A write that has to wait, during which a machine's lines are still read |
| protocol.stet | The lines that clients send and are sent |
| hub.stet | The one relay that the connections share |
| relay.stet | The relay's state, and the rules that always hold of it |
| relay/input.stet, relay/applying.stet | The rules on the desk's input, and the code that carries them out |
| relay/delivery.stet | What each machine is handed next, and when a text goes |
| machines.stet, outbox.stet, clipboards.stet | The connected machines, their messages and held keys, and each group's text |
| screens.stet, borders.stet, keyboard.stet | Geometry, the guards and keys |
| layout.stet, reloading.stet | Reading the layout file, and noticing edits of it |

A module's own tests are in the .tests file of the same name, and these go further:

| Tests | What they do |
|-|-|
| src/harms.tests | Plays random sessions, and judges each step by the lines that it causes |
| src/borders.tests | Compares the guards with a model that moves the pointer a pixel at a time |
| src/pastes.tests | Judges where each text falls among a machine's other lines |
| src/scenes/, src/main.tests | Run the whole relay on a simulated network. scenes/cast.tests has what they share, and scenes/sessions.tests expects each client of a random session to be sent just what the relay has for it |
| test/ | Runs the built relay on real sockets and a real disk, at the largest sizes and with TLS |
