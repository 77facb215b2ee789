# Notes

## Open questions
SPEC.md is a short brief, so these were decided without the owner.

1. **Is the relay all that's wanted?** It's taken to be. The small programs that read a real keyboard, and that feed input to each operating system, are clients of its protocol and aren't part of this project.
2. **What if a connection breaks while a key is down?** No release can reach that machine then. So every connection to a machine begins with an order to lift all keys, and the protocol tells a machine to do the same when it loses the relay.
3. **Where is the pointer when no screen is connected?** Nowhere. Input is dropped until a screen appears.
4. **Where does typing go if the machine under the pointer disappears?** The pointer has to move to another screen, which may be another client's. So that the rest of a password doesn't land there, keys, clicks and scrolling are dropped until she moves the pointer herself. The same goes when the relay starts, since it may have been restarted as she typed, and the first machine to dial in gets the pointer.
5. **What happens to copied text when she changes a machine's group?** The relay forgets what was copied on that machine, for both groups. It also ends that machine's connection, since text could be on its way from there, and the machine has to dial in again. Renaming a group does that to all its machines. It can't take back text that is already on the machine's own clipboard.

## Rules that must always hold
1. **No key is left stuck down.** Every press sent to a machine is followed by its release there, even if the pointer leaves first.
2. **I never lose the pointer.** It always lies on a connected screen, if there is one.
3. **One client never sees another's text.** Copied text only goes to a machine in the group where it was copied.
4. **What I type goes only to the machine under the pointer.** If I didn't put the pointer on that machine, it goes nowhere until I move the pointer or jump.
5. **Nobody else can type, or pass for one of my machines.**

## Other rules
- A key that's held while the pointer crosses to another machine isn't pressed there, even if it's a modifier. She has to press it again. Between one machine's own screens it stays down, so a drag goes on.
- Keys are released in the reverse of the order in which they were pressed.
- A second `down` for a key that's already down is ignored, and so is an `up` for one that isn't.
- If two modifiers become the same key, that stays down until both are up.
- A diagonal move goes along the row first, and then along the column. A machine that it only passes over hears nothing.
- When the pointer's screen changes size, the pointer keeps its place in proportion. When that screen goes, it moves to the middle of the machine's first screen, or else of the first connected screen in the layout, or else of any.
- A screen that the layout leaves out has no neighbors, so only `jump` moves the pointer to it or from it.
- Each group has one text, the latest. It's kept in memory only, even after its machine disconnects, and is never logged.
- A machine that dials in while its old connection is still open is refused, so after a network failure it may have to retry until the timeout has passed.
- A machine loses the pointer and is sent away if over 10,000 messages are waiting for it. One that reads nothing for the length of the timeout is cut off with no goodbye.
- Keystrokes are never logged.
- Wrong tokens are only slowed down if they come from a public address. On a local network, all that protects a token is that it's random.
- The layout may only name machines that have a token, and a change of tokens needs a restart.
