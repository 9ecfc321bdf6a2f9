# Notes

## Open questions about the spec
None.

## Rules that must always hold
1. A berth without a reservation passes when exactly one unreserved socket of an amperage that it
   accepts is within its cable's reach, and never otherwise. A berth with a reservation is judged by
   that socket alone.
2. A cable never crosses open water. The run that I'm shown follows the walkways from my berth to
   the socket, and no way along them is shorter.
3. When several sockets would do, I see all of them. When none would, I see the nearest miss, which
   is my reserved socket if I have one.
4. A file with malformed nesting, a repeated name or a position beyond the end of a walkway never
   passes, and I'm told the line and column. The same goes for a reservation that names no berth of
   its pontoon, and for a berth's second reservation.
5. The command only says that my marina passes if every berth in it passes.
6. A socket reserved for my berth never counts for another, and a reservation never passes a berth
   whose cable is too short or whose amperage is wrong.
7. `--assign` only adds reservations. Each one that it adds passes the check, and no other choice
   would serve more berths.
8. `--assign` never gives my berth one amperage while it leaves a socket of an earlier one
   unreserved within my cable's reach.
9. The order of my berth's amperages never changes the verdict of a check.
10. If my berth's reservation fails and an unreserved socket would do, I'm shown the nearest one.
11. If my berth passes without sharing a socket, it still passes on that socket after `--assign`.
12. `--assign` tells me of every berth that it gives a later amperage, and says `still fails` only
    of a berth that failed before.

## Other rules
- A cable that's exactly as long as the run reaches. Nothing is allowed for slack, or for the width
  of a walkway, so two fingers at the same position face each other and meet at the pontoon.
- A socket is suitable only if its amperage is in the berth's list. A higher one won't do.
- Two suitable sockets on one pedestal are two candidates, so a berth that reaches them fails,
  unless it has a reservation.
- Berths whose one socket is the same unreserved one all pass, with a warning that doesn't change
  the exit code.
- The nearest miss of a berth without a reservation is the socket with the shortest cable run,
  whatever is wrong with it. If it isn't suitable, the nearest suitable one is shown as well.
- Of misses that are equally near, a suitable socket is shown, and then the first in the file.
- A file with no berths passes.
- Berths, candidates and problems are listed in the order of the file.
- Reading stops at the first mistake in the grammar, and only that is reported. If there's none,
  every repeated name, position beyond an end and bad reservation is reported.
- A reservation has at most one problem. Two for the same unknown name are each reported as that.
- Names that only look alike differ, as Latin `A` and Cyrillic `А` do, or Turkish `IŞIK` and `Işık`.
- Names that differ only in how an accent was typed are the same, and the invisible characters
  that Unicode lists as ignorable aren't allowed in one.
- A message shows a character of the file that can't be seen by its number, as in `<U+00A0>`.
- An empty file is malformed.
- Lines end with LF, CR LF or CR. A column is one character, even a tab.
- The line breaks that only some editors show (vertical tab, form feed, U+0085, U+2028 and U+2029)
  are refused, even in a comment, since what follows one may or may not look like part of it.
- A length or a position above 10^15 metres is refused, as is an amperage that doesn't fit in 63
  bits, so that the arithmetic is always exact.
- There's no largest pontoon, and no longest name.
- A berth that `--assign` leaves out counts no steps, and one berth on its third amperage counts the
  same as two on their second.
- `--assign` keeps a byte-order mark, and any bytes in a comment that aren't UTF-8.
- If its reader goes away, `--assign` exits with 3, as for any output that it can't write. It then
  gives no lines about berths.
