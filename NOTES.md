# Notes

## Open questions
SPEC.md is a short brief, so these were decided without the owner.

1. **Is the relay all that's wanted?** It's taken to be. The small programs that read a real keyboard, and that feed input to each operating system, are clients of its protocol and aren't part of this project.
2. **What if a connection breaks while a key is down?** No release can reach that machine then. So every connection to a machine begins with an order to lift all keys, and the protocol tells a machine to do the same when it loses the relay.
3. **Where is the pointer when no screen is connected?** Nowhere. Input is dropped until a screen appears.
4. **Where does typing go if the machine under the pointer disappears?** The pointer has to move to another screen, which may be another client's. So that the rest of a password doesn't land there, keys, clicks and scrolling are dropped until she moves the pointer herself.
5. **What happens to copied text when she changes a machine's group?** The relay forgets what was copied on that machine, for both groups. It can't take back text that is already on the machine's own clipboard.

## Rules that must always hold
1. **No key is left stuck down.** Every press sent to a machine is followed by its release there, even if the pointer leaves first.
2. **I never lose the pointer.** It always lies on a connected screen, if there is one.
3. **One client never sees another's text.** Copied text only goes to a machine in the group where it was copied.
4. **What I type goes only to the machine under the pointer.**
5. **Nobody else can type, or pass for one of my machines.**
