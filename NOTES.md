# Notes

## Open questions about the spec
- **May two berths have the same socket?** The spec judges each berth alone, so both pass. But only
  one boat can plug in, so the report warns of it. The warning doesn't change the exit code.
- **Can a cable run from one pontoon to another?** The spec gives no walkway between pontoons, so it
  can't. A berth only sees the sockets on its own pontoon and that pontoon's fingers.
- **Which miss is the nearest?** The socket with the shortest cable run, whatever is wrong with it.
  If its amperage is wrong, the nearest socket of a suitable amperage is shown as well.
- **How widely must a name be unique?** Across the whole file and every kind of thing, sockets
  included, so that a name on an order for electrical work means one thing.
- **Are names that only look alike repeats?** They aren't: Latin `A` and Cyrillic `А` are two names,
  and so are the Turkish `IŞIK` and `Işık`. A stricter rule could refuse real names.
- **Should a file with no berths pass?** It does, with "0 berths checked", since no berth fails. It
  could be refused as unfinished.
- **Is there a largest pontoon, or a longest name?** The spec gives neither, so there's no limit.
  Time grows with a pontoon's berths times its sockets. A berth's entry and a file's problems are
  held whole before they're printed, and repeat walkways' names, so a name of 50,000 letters can
  take hundreds of MB. A limit on names would end that.

## Rules that must always hold
1. A berth passes when exactly one socket of an amperage that it accepts is within its cable's
   reach, and never otherwise.
2. A cable never crosses open water. The run that I'm shown follows the walkways from my berth to
   the socket, and no way along them is shorter.
3. When several sockets would do, I see all of them. When none would, I see the nearest miss.
4. A file with malformed nesting, a repeated name or a position beyond the end of a walkway never
   passes, and I'm told the line and column.
5. The command only says that my marina passes if every berth in it passes.

## Other rules
- A cable that's exactly as long as the run reaches. Nothing is allowed for slack, or for the width
  of a walkway, so two fingers at the same position face each other and meet at the pontoon.
- A socket is suitable only if its amperage is in the berth's list. A higher one won't do.
- Two suitable sockets on one pedestal are two candidates, so a berth that reaches them fails.
- Of misses that are equally near, a suitable socket is shown, and then the first in the file.
- Berths, candidates and problems are listed in the order of the file.
- Reading stops at the first mistake in the grammar, and only that is reported. If there's none,
  every repeated name and every position beyond an end is reported.
- Names that differ only in how an accent was typed are the same, and the invisible characters
  that Unicode lists as ignorable aren't allowed in one.
- A message shows a character of the file that can't be seen by its number, as in `<U+00A0>`.
- An empty file is malformed.
- Lines end with LF, CR LF or CR. A column is one character, even a tab.
- The line breaks that only some editors show (vertical tab, form feed, U+0085, U+2028 and U+2029)
  are refused, even in a comment, since what follows one may or may not look like part of it.
- A length or a position above 10^15 metres is refused, as is an amperage that doesn't fit in 63
  bits, so that the arithmetic is always exact.
