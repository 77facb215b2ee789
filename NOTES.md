# Notes

## Open questions
SPEC.md is a short brief, so these were decided without the owner.

1. **Is the relay all that's wanted?** It's taken to be. The small programs that read a real keyboard, and that feed input to each operating system, are clients of its protocol and aren't part of this project.
2. **What if a connection breaks while a key is down?** No release can reach that machine then. So every connection to a machine begins with an order to lift all keys, and the protocol tells a machine to do the same when it loses the relay.
3. **Where is the pointer when no screen is connected?** Nowhere. Input is dropped until a screen appears.
4. **Where does typing go if the machine under the pointer disappears?** The pointer has to move to another screen, which may be another client's. So that the rest of a password doesn't land there, keys, clicks and scrolling are dropped until she jumps or her moves add up to 100 pixels. The same goes when the relay starts, since it may have been restarted as she typed, and the first machine to dial in gets the pointer.
5. **What happens to copied text when she changes a machine's group?** The relay forgets what was copied on that machine, for both groups. It also ends that machine's connection, since text could be on its way from there, and the machine has to dial in again. Renaming a group does that to all its machines. It can't take back text that is already on the machine's own clipboard.
6. **Should short tokens be refused, and TLS be required?** Settled: TLS stays optional, and short tokens are refused. See rule 7.
7. **Should text stop flowing while the layout file is wrong?** Settled: it does. See rule 6.
8. **Should it take more than a nudge to end a pause?** Settled: it does. See rule 4.
9. **Which of two overlapping copies wins?** The one that finishes arriving last. So a long text that's still on its way from one machine replaces a short one that she has since copied on another in that group. The alternative is to go by when each line began.
10. **Should the pointer turn a corner when a screen is missing?** It doesn't. If the only screen that joins a row to a column is disconnected, it takes a `jump` to get from one to the other.

## Rules that must always hold
1. **No key is left stuck down.** Every press sent to a machine is followed by its release there, even if the pointer leaves first.
2. **I never lose the pointer.** It always lies on a connected screen, if there is one.
3. **One client never sees another's text.** Copied text only goes to a machine in the group where it was copied.
4. **What I type goes only to the machine under the pointer.** If I didn't put the pointer on that machine, nothing that I type reaches it until I jump, or my moves add up to 100 pixels.
5. **Nobody else can type, or pass for one of my machines.**
6. **While my layout file is refused, no machine is handed any text.** That's from when the relay finds that the file is wrong, missing or unreadable until it next takes up a good one, even one that's the same as the last.
7. **The relay never runs with a token that's guessable or useless.** Each has to be 16 to 512 bytes with no white space, or it exits with code 2 before it listens.

## Other rules
- A key that's held while the pointer crosses to another machine isn't pressed there, even if it's a modifier. She has to press it again. Between one machine's own screens it stays down, so a drag goes on.
- Keys are released in the reverse of the order in which they were pressed.
- A second `down` for a key that's already down is ignored, and so is an `up` for one that isn't.
- If two modifiers become the same key, that stays down until both are up.
- A diagonal move goes along the row first, and then along the column. A machine that it only passes over hears nothing.
- When the pointer's screen changes size, the pointer keeps its place in proportion. When that screen goes, it moves to the middle of the machine's first screen, or else of the first connected screen in the layout, or else of any.
- During a pause, the DX of the desk's moves are summed with their signs, and so are the DY. It ends with the move that takes either sum to 100 or more, or to -100 or less. What the desk sent counts, even where an edge stopped the pointer, but not while there's no pointer.
- Both sums go back to zero whenever the pointer comes to a machine without her putting it there, even during a pause, and at no other time.
- The pointer moves as usual during a pause, and the pause goes with it to another screen.
- A screen that the layout leaves out has no neighbors, so only `jump` moves the pointer to it or from it.
- Each group has one text, the latest. It's kept in memory only, even after its machine disconnects, and is never logged.
- A machine that dials in while its old connection is still open is refused, so after a network failure it may have to retry until the timeout has passed.
- A machine's input waits behind a long text that it's being sent.
- A machine loses the pointer and is sent away if over 10,000 messages are waiting for it, and text that it reports after that is dropped. One that reads nothing for the length of the timeout is cut off with no goodbye.
- Keystrokes are never logged.
- When a good layout ends a refusal, the rules for regrouping apply first, and then text follows the pointer again at once.
- A layout file that's empty, is still being written or is a pipe isn't read again, so it neither begins a refusal nor ends one.
- White space in a token means any of Unicode's, such as a no-break space. The message about a bad token names the setting and gives the rule, and shows no part of its value.
- The layout may only name machines that have a token, and a change of tokens needs a restart.
