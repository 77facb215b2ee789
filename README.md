# One Keyboard, Many Machines

A TCP relay that carries one mouse and keyboard across several computers' screens.
