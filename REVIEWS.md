# Reviews

## 2027-01-09, at 69af9f6
In each case a, b and c are connected, each with one 1920x1080 screen, in one row. a and c are acme's, and b is globex's. All were seen in the built relay.

### Bugs, worst first
**1. An edit that keeps the layout's size and modification time is never noticed, so one client's text reaches another.** It's rare, since the two files need the same time, as those from one archive may have.
- Input: one.json is the layout above, and two.json swaps the groups of b and c, so it's the same size. Write both in one second, pack them with `tar` and unpack them. Run `cp -p one.json layout.json`, start the relay and connect, and then run `cp -p two.json layout.json`. After 70 seconds a sends `copied "secret"`, and the desk sends `jump c/1`.
- Right answer: c is sent `bye regrouped`, and never acme's text. README.md says that an edit is taken up "within a few seconds", and rule 3 keeps text in its group.
- Seen: c is sent `clipboard "secret"`. Nothing is logged, and the desk isn't warned. A SIGHUP does take up the edit.

**2. An older copy replaces a newer one, if its machine was being sent a long text.** She then pastes the wrong text, and her last copy is lost.
- Input: the desk sends `jump c/1`, and c reads 500 KB a second. a copies 4,000,000 bytes. 0.3 s later c sends `copied "first"`, all at once. A second after that, the desk sends `jump a/1`, and a sends `copied "second"`.
- Right answer: acme's text is "second". It was copied last, and finished arriving last (settled rule 9). That's what happens if the long text has 10 bytes instead.
- Seen: some seconds later, a is sent `clipboard "first"`. c is never sent "second", even after `jump c/1`. It's the same with TLS, and with 3,000,000 bytes if c stops reading for two seconds.

**3. Two copies that cross leave each machine with the other's text.**
- Input: c sends `copied "long`, the first part of a line. The desk sends `jump a/1`, a sends `copied "short"`, and the desk sends `jump c/1`, so c is sent `clipboard "short"`. Then c sends ` text"` and ends its line. The desk sends `jump a/1` and `jump c/1`.
- Right answer: both clipboards end up with "long text", since that finished arriving last and so wins (settled rule 9).
- Seen: a is sent `clipboard "long text"`, but c is sent no more text. So she pastes "long text" on a and "short" on c, until she copies again.

### For the owner to decide
Each of these looks deliberate, but could hurt.
1. **A modifier that's held through a pause doesn't work afterwards** (NOTES.md's open question). The desk sends `down left-ctrl` on a, and a hangs up. After `move 100 0`, which ends the pause on b, and `down v`, b is sent a plain `down v`. That's the "v" over her selection that the ticket complains of. `jump b/1` doesn't bring a held modifier either, since the pointer is there already. Should they be pressed when the pause ends?
2. **Text follows the old groups for a second or two after an edit.** One second after a save that moved c to globex, c was sent a text that had just been copied on a, and only then `bye regrouped`. While the file is empty or is a pipe, that goes on with no end, and only the log says so. Should text stop whenever the file differs from the one in use?
3. **A release waits behind a long text.** She holds Backspace on c, which reads 500 KB a second, a's copy of 4,000,000 bytes arrives, and she lets go. c got `up backspace` 8 seconds later, and a machine does its own auto-repeat. Should text wait while a key is down, or go in pieces?
4. **A long text can keep a machine on a slow link out of use.** With that text, c reading 100 KB a second and the mouse sending 1,000 moves a second, c loses the pointer and is sent `bye too-slow`. It dials in again, is sent the same text, and is sent away again.
5. **A machine that dials in again is sent its group's text again,** however old, once the pointer enters it. That overwrites whatever she copied there while it was away.

### Tried, with nothing found
- 400 random sessions, of about 400 steps each, against a model written from README.md and NOTES.md that moves a pixel at a time. They had rows and columns, unequal screens, guards, locks, drags, pauses, translated modifiers, copies, and machines that came and went. Every line matched.
- The layout saved in place, renamed over, reached through a link, swapped by its link or its folder, deleted (also just after startup), and replaced by a folder, a broken link or a blank line.
- Texts of 4 MiB, of nine kinds of character, and 60 in a row, with and without TLS. The relay peaked at 21 MB. Odd JSON strings, a line that's a byte too long, and a line cut short by a hang-up.
- Odd tokens, a token in the wrong role, a second sign-in, and 1,500 strangers who never sign in.
- A silent machine under a busy mouse, and SIGINT and SIGTERM with a key down.
- A burst of 200,000 moves, which all arrive. With TLS, a burst of 100,000 made the machine too slow, but it got its release first.

## 2027-01-09, a second review, at ae034a5
The code is as it was for the review above, whose findings aren't repeated. The machines and groups are the same, and the desk has sent `jump a/1`. All were seen in the built relay.

### Bugs, worst first
**1. A paste puts in text that she only copied afterwards,** if its machine was being sent a long text. Nothing warns her. The later text could be a password, and the paste could be into a chat or a terminal. It stays in its group.
- Input: c reads 200 KB a second. a copies 1,000,000 bytes. Half a second later the desk sends `jump c/1`, and 0.3 s after that `down left-ctrl`, `down v`, `up v` and `up left-ctrl`. A second later the desk sends `jump a/1`, and then a sends `copied "second"`.
- Right answer: c is sent the long text and then her Ctrl+V, with no other text between them, since that's what she had copied when she pasted. README.md and NOTES.md let her input wait behind a long text, but not be overtaken by a later one. It's right if the long text has 10 bytes instead.
- Seen: c is sent the long text, `enter 1 960 540`, `clipboard "second"`, and only then `down left-ctrl` and `down v`. So "second" is pasted, and the long text never is. It's the same with TLS, and with 300,000 bytes if c stops reading for two seconds.

**2. The pointer stays on a screen that has gone, and input isn't paused,** for as long as its machine is being sent a long text. It's like bug 2 above, but with `screens` in place of `copied`.
- Input: c reads 500 KB a second. The desk sends `jump c/1`, and a copies 4,000,000 bytes. Half a second later c sends `screens`, with none, as when its lid is shut. Half a second after that, the desk sends `down p` and `up p`.
- Right answer: the desk is sent `focus a/1 paused` at once, and the key is dropped (rule 2 and settled rule 4). That's what happens if the text has 10 bytes instead.
- Seen: the desk is told about 7 seconds late, and c is sent `down p` and `up p`, though it has no screen. It's the same with TLS.

### For the owner to decide
Each of these looks deliberate, but could hurt.
1. **A fast fling at a corner gets past its guard.** a has `"corner": 20`, and the pointer is at 1900 30. `move 50 -50` meets the edge 11 pixels from the corner, but the row is taken first, so b is sent `enter 1 30 0`, and then her click. Ten of `move 5 -5` stop at 1919 0 on a. README.md offers corners for just such a fling. Should a diagonal move be judged where it meets the edge?
2. **Typing goes to another client when the machine that she aims at has just gone.** With the pointer on b, c hangs up. `jump c/1` gets `error no-such-screen`, and her next keys go to b. Likewise, if b has just hung up, `move 1000 0` from a lands on c, which gets her keys. Should a refused `jump` pause input?
3. **A paste that beats a long copy puts in the text before it.** a has copied "old", and is sending a copy of 1,000,000 bytes at 200 KB a second. She jumps to c and pastes, and c is sent `clipboard "old"` and her Ctrl+V. The new text follows 4 seconds later. Should the desk be told that a copy is on its way?
4. **So does a paste after a copy that's too long.** a copies "old", and then 5,000,000 bytes. It's sent `bye too-long` and loses the pointer, and after `jump c/1`, c is sent `clipboard "old"`. Should the group's text be forgotten then?
5. **The machine where a text was copied never gets it back.** If a copies, restarts and dials in again, it isn't sent its group's text, though c would be. This is the other side of question 5 above.

### Tried, with nothing found
- Four runs of 45 seconds, two with TLS, in which everything acted at once: input, copies, changes of screens, hang-ups, bad lines, regrouping and refused layouts. Over some 360 connections and 42,000 presses, no key was down at a `leave` or a `bye`, and no text left its group.
- Over 5 million moves on one connection, with and without TLS, in 4 MB of memory. While another client's machine flooded the relay with long texts, `screens` or `ping`, input was never delayed by over 90 ms.
- Links that go dead with no hang-up, with and without TLS. Keys were released, or the pointer moved on, within the timeout. If only the way back to the desk is dead, and it goes on resending, the release takes about 24 seconds.
- Machines that read a long text at just 20 or 50 KB a second, a desk or a machine that hangs up straight after its last line, and copied text that looks like HTTP or the relay's own lines.
- TLS: 1,500 strangers stalled in the handshake, 600 with only 256 file descriptors, the helper killed or missing, and wrong, swapped or missing keys.
- Signals to the whole process group, and the relay stopped for 25 seconds. A SIGTERM during a long text resets that connection with no release, which settled rule 2 covers.
- The layout bad, away or empty for over a minute and then mended, saved twice in 3 ms, saved over and over, and in 17 odd forms, such as with a byte order mark, a repeated name or a misspelled field.
