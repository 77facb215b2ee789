# Reviews

## 2027-01-09, at 69af9f6
In each case a, b and c are connected, each with one 1920x1080 screen, in one row. a and c are acme's, and b is globex's. All were seen in the built relay.

### Bugs, worst first
**1. An edit that keeps the layout's size and modification time is never noticed, so one client's text reaches another.** It's rare, since the two files need the same time, as those from one archive may have.
- Input: one.json is the layout above, and two.json swaps the groups of b and c, so it's the same size. Write both in one second, pack them with `tar` and unpack them. Run `cp -p one.json layout.json`, start the relay and connect, and then run `cp -p two.json layout.json`. After 70 seconds a sends `copied "secret"`, and the desk sends `jump c/1`.
- Right answer: c is sent `bye regrouped`, and never acme's text. README.md says that an edit is taken up "within a few seconds", and rule 3 keeps text in its group.
- Seen: c is sent `clipboard "secret"`. Nothing is logged, and the desk isn't warned. A SIGHUP does take up the edit.

**2. An older copy replaces a newer one, if its machine was being sent a long text.** She then pastes the wrong text, and her last copy is lost.
- Input: the desk sends `jump c/1`, and c reads 500 KB a second. a copies 4,000,000 bytes. 0.3 s later c sends `copied "first"`, all at once. A second after that, the desk sends `jump a/1`, and a sends `copied "second"`.
- Right answer: acme's text is "second". It was copied last, and finished arriving last (settled rule 9). That's what happens if the long text has 10 bytes instead.
- Seen: some seconds later, a is sent `clipboard "first"`. c is never sent "second", even after `jump c/1`. It's the same with TLS, and with 3,000,000 bytes if c stops reading for two seconds.

**3. Two copies that cross leave each machine with the other's text.**
- Input: c sends `copied "long`, the first part of a line. The desk sends `jump a/1`, a sends `copied "short"`, and the desk sends `jump c/1`, so c is sent `clipboard "short"`. Then c sends ` text"` and ends its line. The desk sends `jump a/1` and `jump c/1`.
- Right answer: both clipboards end up with "long text", since that finished arriving last and so wins (settled rule 9).
- Seen: a is sent `clipboard "long text"`, but c is sent no more text. So she pastes "long text" on a and "short" on c, until she copies again.

### For the owner to decide
Each of these looks deliberate, but could hurt.
1. **A modifier that's held through a pause doesn't work afterwards** (NOTES.md's open question). The desk sends `down left-ctrl` on a, and a hangs up. After `move 100 0`, which ends the pause on b, and `down v`, b is sent a plain `down v`. That's the "v" over her selection that the ticket complains of. `jump b/1` doesn't bring a held modifier either, since the pointer is there already. Should they be pressed when the pause ends?
2. **Text follows the old groups for a second or two after an edit.** One second after a save that moved c to globex, c was sent a text that had just been copied on a, and only then `bye regrouped`. While the file is empty or is a pipe, that goes on with no end, and only the log says so. Should text stop whenever the file differs from the one in use?
3. **A release waits behind a long text.** She holds Backspace on c, which reads 500 KB a second, a's copy of 4,000,000 bytes arrives, and she lets go. c got `up backspace` 8 seconds later, and a machine does its own auto-repeat. Should text wait while a key is down, or go in pieces?
4. **A long text can keep a machine on a slow link out of use.** With that text, c reading 100 KB a second and the mouse sending 1,000 moves a second, c loses the pointer and is sent `bye too-slow`. It dials in again, is sent the same text, and is sent away again.
5. **A machine that dials in again is sent its group's text again,** however old, once the pointer enters it. That overwrites whatever she copied there while it was away.

### Tried, with nothing found
- 400 random sessions, of about 400 steps each, against a model written from README.md and NOTES.md that moves a pixel at a time. They had rows and columns, unequal screens, guards, locks, drags, pauses, translated modifiers, copies, and machines that came and went. Every line matched.
- The layout saved in place, renamed over, reached through a link, swapped by its link or its folder, deleted (also just after startup), and replaced by a folder, a broken link or a blank line.
- Texts of 4 MiB, of nine kinds of character, and 60 in a row, with and without TLS. The relay peaked at 21 MB. Odd JSON strings, a line that's a byte too long, and a line cut short by a hang-up.
- Odd tokens, a token in the wrong role, a second sign-in, and 1,500 strangers who never sign in.
- A silent machine under a busy mouse, and SIGINT and SIGTERM with a key down.
- A burst of 200,000 moves, which all arrive. With TLS, a burst of 100,000 made the machine too slow, but it got its release first.
