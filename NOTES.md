# Notes

## Open questions
None.

## Rules that must always hold
1. **No key is left stuck down.** Every press sent to a machine is followed by its release there, even if the pointer leaves first.
2. **I never lose the pointer.** It always lies on a connected screen, if there is one.
3. **One client never sees another's text.** Copied text only goes to a machine in the group where it was copied, however I saved the layout. A text that's waiting its turn still obeys a change of group or a refusal.
4. **What I type goes only to the machine under the pointer.** If I didn't put the pointer on that machine, nothing that I type reaches it until I jump, or my moves add up to 100 pixels.
5. **Nobody else can type, or pass for one of my machines.**
6. **While my layout file is refused, no machine is handed any text.** That's from when the relay finds that the file is wrong, missing or unreadable until it next takes up a good one, even one that's the same as the last.
7. **The relay never runs with a token that's guessable or useless.** Each has to be 16 to 512 bytes with no white space, or it exits with code 2 before it listens.
8. **While I'm dragging or have locked the pointer, it stays on that machine.** It leaves only if I jump, or the machine goes or loses its screens.
9. **I'm never trapped.** A `jump` reaches any connected screen, whatever the guards.
10. **I'm never locked onto a machine that I didn't choose.** `lock` is refused during a pause, and the lock ends when the pointer is forced off its machine.
11. **A modifier that I'm holding works on the machine that the pointer enters,** as if I had just pressed it there. During a pause, rule 4 comes first.
12. **No other key, and no mouse button, is ever pressed on a machine unless I pressed it while the pointer was there.**
13. **No long text comes between a key's press and its release,** unless that key is a modifier. A long text has over 10,000 bytes.
14. **A paste never puts in text that I only copied afterwards.** A machine is never sent a text ahead of input that reached the relay before that text did.

## Rules that the owner has settled
1. **The relay is the whole project.** The small programs that read a real keyboard, and that feed input to each operating system, are clients of its protocol.
2. **A machine lifts its own keys when its connection breaks,** since no release can reach it then. So every connection to a machine begins with an order to lift all keys, and the protocol tells a machine to do the same when it loses the relay.
3. **The pointer is nowhere while no screen is connected.** Input is dropped until a screen appears.
4. **Input pauses if the machine under the pointer disappears.** The pointer has to move to another screen, which may be another client's, so keys, clicks and scrolling are dropped. It's paused when the relay starts too, since that may have been restarted as she typed, and the first machine to dial in gets the pointer.
5. **Changing a machine's group makes the relay forget what was copied there,** for both groups. It also ends that machine's connection, since text could be on its way from there, and the machine has to dial in again. Renaming a group does that to all its machines. The relay can't take back text that is already on the machine's own clipboard.
6. **Weak tokens are refused, and TLS is optional.** The message about a token names the setting and gives the rule, and shows no part of the value. Without TLS, whoever can watch the network can read the tokens, the keystrokes and the text.
7. **Text stops while the layout is refused,** and the pointer and the keys go on under the last good layout. Copies are still taken in. When a good layout comes, the rules for regrouping apply first, and then text follows the pointer again at once.
8. **It takes a jump or 100 pixels to end a pause.** The DX of the desk's moves are summed with their signs, and so are the DY, and the pause ends with the move that takes either sum to 100 or more, or to -100 or less. What the desk sent counts, even where an edge or a guard stopped the pointer, but not while there's no pointer. Both sums go back to zero whenever the pointer comes to a machine without her putting it there, even during a pause, and at no other time.
9. **Of two overlapping copies, the one that finishes arriving last wins.** So a long text that's still on its way from one machine replaces a short one that she has since copied on another in that group.
10. **The pointer doesn't turn a corner where a screen is missing.** If the only screen that joins a row to a column is disconnected, it takes a `jump` to get from one to the other.
11. **A border stops the pointer outright during a drag, under a lock and in a corner.** A border is an edge where a move would take the pointer to another machine. A drag lasts from when a machine is sent `down` for a `mouse-` key until it's sent the `up`. A corner is the first or last `corner` pixels of the edge, on the screen that the pointer would leave. Where `corner` is above 0, a border along the row also stops it if its Y on that screen, plus the move's DY, is in a corner or beyond the top or bottom.
12. **Otherwise it takes `resist` extra pixels to leave a machine.** They add up in a push, one across and one up or down, and the pointer travels as far as the excess. Each further border in a move is judged afresh. A push goes back to zero when a move goes the opposite way or is stopped outright. Both do when the pointer changes screen, its screen changes size, a `jump` succeeds, a machine is sent `down` for anything but a modifier that follows the pointer, or a layout is taken up, and at no other time.
13. **Held modifiers follow the pointer,** by a move or a `jump`, and whatever the machines' groups. They're the eight keys made of `left-` or `right-` and `shift`, `ctrl`, `alt` or `meta`. They're pressed straight after `enter`, in the order in which she pressed them, and translated for the machine entered. From then on they're like any key that she pressed there.
14. **Modifiers aren't pressed when a pause ends with the pointer still on that machine.** She has to press them again. A `jump` or a move that both ends the pause and enters a machine does bring them.
15. **Any change to the layout file's contents is taken up or refused within five seconds,** whatever its size and time. An untouched file isn't taken up again.
16. **A long text waits while its machine has been sent `down`, and not yet `up`, for any key or button but a modifier.** Input goes on meanwhile. The text goes once the last of them is up, before any later press. Shorter texts don't wait for keys.
17. **Otherwise text goes ahead of later presses.** But one that's replaced before its turn may be skipped, so that a paste gets an earlier one.
18. **Whatever a machine reports takes effect within a second of reaching the relay,** even while it's being sent a text. That text isn't cut short.

## Other rules
- Any key but a modifier that's held while the pointer goes to another machine isn't pressed there. She has to press it again, so a button that's held through a `jump` to another machine is no drag there. Between one machine's own screens it stays down, so a drag goes on, even through a `jump`.
- A modifier that she pressed during a pause counts as held, and follows the pointer once that's over. One that was refused with `error too-many-keys` doesn't.
- Keys are released in the reverse of the order in which they were pressed.
- A second `down` for a key that's already down is ignored, and so is an `up` for one that isn't.
- If two modifiers become the same key, that stays down until both are up.
- A diagonal move goes along the row first, and then along the column. A machine that it only passes over hears nothing.
- If the column takes a diagonal move to another screen, the push that its first half left along the row is lost.
- On a screen that a move only passes over, the corners are judged by where the pointer would be if it stopped there. The move's DY is added to that unscaled.
- A push outlasts a change in what's beyond the edge, as when a neighbor hangs up. If that's then the end of the row, the next move that way is stopped outright. If it's the machine's own screen, the push adds nothing to that move.
- When the pointer's screen changes size, the pointer keeps its place in proportion. When that screen goes, it moves to the middle of the machine's first screen, or else of the first connected screen in the layout, or else of any.
- The pointer moves as usual during a pause, and the pause goes with it to another screen.
- A screen that the layout leaves out has no neighbors, so only `jump` moves the pointer to it or from it.
- Each group has one text, the latest. It's kept in memory only, even after its machine disconnects, and is never logged.
- A machine that dials in while its old connection is still open is refused, so after a network failure it may have to retry until the timeout has passed.
- If the pointer leaves a machine while a long text is waiting for a key, the text goes before the next `enter`, so it doesn't hold up a release or a goodbye.
- If a machine changes group, its new group's text counts as having just come, so it goes behind the input that's waiting.
- A text's size is that of its own UTF-8, without the quotes and escapes of its line.
- A machine's input waits behind a long text that it's being sent, and so do its pongs and any goodbye. But a bad line or a hang-up takes the pointer off it at once.
- A machine loses the pointer and is sent away if over 10,000 messages are waiting for it, counting the modifiers that it has just been given, or if it reports screens with that many waiting. Text that it reports after that is dropped. One that reads nothing for the length of the timeout is cut off with no goodbye.
- Keystrokes are never logged.
- A layout file that's empty, is still being written or is a pipe is passed over, so it neither begins a refusal nor ends one. It counts as still being written until two checks, a second apart, find the same contents, unless it has replaced the old file, as by a rename, or there's a SIGHUP.
- A SIGHUP or a new save takes up the layout, and so ends a push, even if it's the same as the last.
- White space in a token means any of Unicode's, such as a no-break space.
- The layout may only name machines that have a token, and a change of tokens needs a restart.
