# Notes

## Open questions
None.

## Rules that must always hold
1. **No key is left stuck down.** Every press sent to a machine is followed by its release there, even if the pointer leaves first.
2. **I never lose the pointer.** It always lies on a connected screen, if there is one.
3. **One client never sees another's text.** Copied text only goes to a machine in the group where it was copied, however I saved the layout. A text that's waiting its turn still obeys a change of group or a refusal.
4. **What I type goes only to the machine under the pointer.** If I didn't put the pointer on that machine, nothing that I type reaches it until I jump, or my moves add up to 100 pixels.
5. **Nobody else can type, or pass for one of my machines.**
6. **While my layout file is refused, no machine is handed any text.** That's from when the relay finds that the file is wrong, missing or unreadable until it next takes up a good one, even one that's the same as the last.
7. **The relay never runs with a token that's guessable or useless.** Each has to be 16 to 512 bytes with no white space, or it exits with code 2 before it listens.
8. **While I'm dragging or have locked the pointer, it stays on that machine.** It leaves only if I jump, or the machine goes or loses its screens.
9. **I'm never trapped.** A `jump` reaches any connected screen, whatever the guards.
10. **I'm never locked onto a machine that I didn't choose.** `lock` is refused during a pause, and the lock ends when the pointer is forced off its machine.
11. **A modifier that I'm holding works on the machine that the pointer enters,** as if I had just pressed it there. During a pause, rule 4 comes first.
12. **No other key, and no mouse button, is ever pressed on a machine unless I pressed it while the pointer was there.**
13. **No long text comes between a key's press and its release,** unless that key is a modifier. A long text has over 10,000 bytes.
14. **A paste never puts in text that I only copied afterwards.** A machine is never sent a text ahead of input that reached the relay before that text did.

## Other rules
These are the ones that neither SPEC.md nor README.md gives.

### Keys
- A key that isn't a modifier has to be pressed again after the pointer goes to another machine, so a button that's held through a `jump` is no drag there. Between one machine's own screens it stays down, so a drag goes on, even through a `jump`.
- A modifier that she pressed during a pause counts as held, and follows the pointer once that's over. One that was refused with `error too-many-keys` doesn't.
- Keys are released in the reverse of the order in which they were pressed.
- A second `down` for a key that's already down is ignored, and so is an `up` for one that isn't.

### The pointer
- The first machine to dial in with a screen gets the pointer.
- When the pointer's screen changes size, the pointer keeps its place in proportion. When that screen goes, it moves to the middle of the machine's first screen, or else of the first connected screen in the layout, or else of any.
- The pointer moves as usual during a pause, and the pause and its sums go with it to another screen.
- A screen that the layout leaves out has no neighbors, so only `jump` moves the pointer to it or from it.
- A diagonal move goes along the row first, and then along the column. If the column takes it to another screen, the push that it left along the row is lost.
- A machine that a move only passes over hears nothing. Its corners are judged by where the pointer would be if it stopped there, and the move's DY is added to that unscaled.
- A push outlasts a change in what's beyond the edge, as when a neighbor hangs up. If that's then the end of the row, the next move that way is stopped outright. If it's the machine's own screen, the push adds nothing to that move.

### Copied text
- Each group has one text, the latest. It's kept in memory only, even after its machine disconnects.
- A text's size is that of its own UTF-8, without the quotes and escapes of its line.
- Changing a machine's group makes the relay forget what was copied there, for both groups, though it can't take back what's on the machine's own clipboard. The new group's text counts as having just come, so it goes behind the input that's waiting. Renaming a group changes the group of all its machines.
- When a good layout ends a refusal, any changes of group apply first, and then text follows the pointer again at once.

### Connections
- A machine that dials in while its old connection is still open is refused, so after a network failure it may have to retry until the timeout has passed.
- A machine's pongs and any goodbye wait behind a long text that it's being sent. But a bad line or a hang-up takes the pointer off it at once.
- A machine loses the pointer and is sent away if over 10,000 messages are waiting for it, counting the modifiers that it has just been given, or if it reports screens with that many waiting. Text that it reports after that is dropped.
- While a write to a machine has to wait, the timeout is for reading nothing, and not for silence. One that reads nothing for that long is cut off with no goodbye. At a shutdown, the write gets 3 seconds to finish.

### The layout and the tokens
- A layout file that's passed over neither begins a refusal nor ends one. It counts as still being written until two checks, a second apart, find the same contents, unless it has replaced the old file, as by a rename, or there's a SIGHUP.
- A SIGHUP or a new save takes up the layout, and so ends a push, even if it's the same as the last. An untouched file isn't taken up again, and one that's refused is logged once.
- The layout may only name machines that have a token, and a change of tokens needs a restart.
- White space in a token means any of Unicode's, such as a no-break space.
- The message about a weak token names the setting and gives the rule, and shows no part of the value.
