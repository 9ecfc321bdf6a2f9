# Notes

## Rules that must always hold
A socket fits a berth if the berth's cable reaches it, and its amperage is anywhere in the berth's
list. The order of that list makes no difference to a check.

1. My berth passes when exactly one socket that counts for it fits, and never otherwise. If it has a
   reservation, that socket alone counts. If it has none, every unreserved socket counts. A socket
   reserved for another berth never does.
2. The command only says that my marina passes if every berth in it passes.
3. A cable never crosses open water. The run that I'm shown follows the walkways from my berth to
   the socket, and no way along them is shorter.
4. When my berth fails, I see why. If it has a reservation, I see that socket as its nearest miss,
   and the nearest unreserved socket that fits, if any does. Otherwise I see all the sockets when
   several would do, and the nearest miss when none would.
5. A file with malformed nesting, a repeated name or a position beyond the end of a walkway never
   passes, and I'm told the line and column. The same goes for a reservation that names no berth of
   its pontoon, and for a berth's second reservation.
6. `--assign` only adds reservations. Each one that it adds passes the check, and no other choice
   would serve more berths.
7. If my berth passes without sharing a socket, it still passes on that socket after `--assign`.
8. `--assign` never gives my berth one amperage while it leaves a socket of an earlier one
   unreserved within my cable's reach.
9. `--assign` tells me of every berth that it gives a later amperage, and says `still fails` only of
   a berth that failed before.

## Other rules
- A cable that's exactly as long as the run reaches. Nothing is allowed for slack, or for the width
  of a walkway, so two fingers at the same position face each other and meet at the pontoon.
- The nearest miss of a berth without a reservation is the socket with the shortest cable run,
  whatever is wrong with it. If it isn't suitable, the nearest suitable one is shown as well.
- A file with no berths passes, though one with no pontoon is malformed.
- Berths, candidates and problems are listed in the order of the file.
- Reading stops at the first mistake in the grammar, and only that is reported. If there's none,
  every repeated name, position beyond an end and bad reservation is reported. A reservation has at
  most one problem, so two for the same unknown name are each reported as that.
- Names that differ only in how an accent was typed are the same. Names that only look alike differ,
  as Latin `A` and Cyrillic `А` do, or Turkish `IŞIK` and `Işık`.
- The invisible characters that Unicode lists as ignorable aren't allowed in a name. A message shows
  any character of the file that can't be seen by its number, as in `<U+00A0>`.
- Lines end with LF, CR LF or CR. The line breaks that only some editors show (vertical tab, form
  feed, U+0085, U+2028 and U+2029) are refused, even in a comment, since what follows one may or may
  not look like part of it.
- A column is one character, even a tab.
- A length or a position above 10^15 metres is refused, as is an amperage that doesn't fit in 63
  bits, so that the arithmetic is always exact. There's no limit on how many things a pontoon holds,
  or on the length of a name.
- A berth that `--assign` leaves out takes no steps down its list.
- A file may begin with a byte-order mark, and a comment may have bytes that aren't UTF-8.
- If its reader goes away, `--assign` exits with 3, as for any output that it can't write. It then
  gives no lines about berths.
