# Notes

## Open questions about the spec
- **May two berths have the same socket?** The spec judges each berth alone, so both pass. But only
  one boat can plug in, so the report warns of it. The warning doesn't change the exit code.
- **Can a cable run from one pontoon to another?** The spec gives no walkway between pontoons, so it
  can't. A berth only sees the sockets on its own pontoon and that pontoon's fingers.
- **Which miss is the nearest?** The socket with the shortest cable run, whatever is wrong with it.
  If its amperage is wrong, the nearest socket of a suitable amperage is shown as well.
- **How widely must a name be unique?** Across the whole file and every kind of thing, sockets
  included, so that a name on an order for electrical work means one thing.

## Rules that must always hold
1. A berth passes when exactly one socket of an amperage that it accepts is within its cable's
   reach, and never otherwise.
2. A cable never crosses open water. The run that I'm shown follows the walkways from my berth to
   the socket, and no way along them is shorter.
3. When several sockets would do, I see all of them. When none would, I see the nearest miss.
4. A file with malformed nesting, a repeated name or a position beyond the end of a walkway never
   passes, and I'm told the line and column.
5. The command only says that my marina passes if every berth in it passes.
