# Reviews
The six points for the owner below were settled by the ticket "Five answers that could lead to a
wrong order". README.md says what the program does now.

## 2027-01-06, of 0c64421
**No bug was found.**

### What was tried
- 12,000 generated files, against a model and an assignment solver that share no code with the
  project. They had fingers, ties, huge lengths and amperages, reservations in another case, all
  three line ends, and comments that look like sockets or aren't UTF-8. The verdicts, candidates and
  distances agreed. `--assign` always had the best score, kept every byte, named the right berths
  and left its own output unchanged. A damaged copy of each file never caused a panic.
- Odd numbers, Unicode names, a berth named `for`, bad reservations, a file joined to itself, and
  examples/dock.marina cut short at every byte.
- A link, a folder, a slow pipe, a full disk, closed streams, and a reader that stalls or leaves.
- Time. `--assign` took under 1 second on each of seven pontoons with 500 berths and 500 sockets,
  and under 2 seconds on 200,000 berths at 100 to a pontoon. It took 24 seconds where 2,000 berths
  all reach 2,000 sockets, and 55 on a sparse pontoon with 50,000 of each, much as README.md says.

### For the owner to decide
These follow README.md and NOTES.md, so they aren't bugs, but each could hurt a user.

1. **`pontoon --assign dock.marina > dock.marina` loses the layout.** The shell empties the file,
   and the command then says ``expected `pontoon`, found the end of the file``. README.md warns of
   this, but the help doesn't. Should there be a safe way to update a file?
2. **`--assign` can take the power from a berth that passed, and shared with nobody.** Here a
   check passes A1, and fails A2 and A3. `--assign` serves those two, as that takes less cable, and
   says `berth A1 still fails`, though it didn't fail before. Should a berth that passes come first,
   or get another message?

       pontoon A length 30m {
         pedestal P at 10m { socket S 16A }
         pedestal Q at 14m { socket T 16A }
         berth A1 at 5m cable 5m accepts 16A
         berth A2 at 11m cable 5m accepts 16A
         berth A3 at 13m cable 5m accepts 16A
       }

3. **With too few sockets, accepting more can cost a berth its power.** Here T goes to A3, 20m away,
   and A2, 2m away, gets nothing. If A2 accepts only `16A`, it gets T. Should the steps down the
   lists decide who goes without?

       pontoon A length 30m {
         pedestal P at 0m { socket S 32A socket T 16A }
         berth A1 at 1m cable 20m accepts 32A
         berth A2 at 2m cable 20m accepts 32A, 16A
         berth A3 at 20m cable 20m accepts 16A
       }

4. **A berth can be moved to a later amperage without a word.** This is NOTES.md's first open
   question. With one socket of each, a berth that accepts `32A, 16A` gets the 16A if another
   accepts only `32A`. The exit code is 0, and nothing says which berths missed their first choice.

## 2027-01-06, of 1dc5222
**No bug was found.** This review looked where the one above didn't.

### What was tried
- 10,000 generated files, against a new model. For the 5,925 sound ones, every byte of the report
  agreed, including misses, legs and warnings. For the rest, so did the kind, line, column and order
  of each repeated name, overrun and bad reservation.
- 210,000 names, with every letter, digit and accent of Unicode 14 in each case and composition. The
  ones that were called repeats were just those that Python's case folding pairs.
- Odd command lines, and file names that look like options or aren't UTF-8. UTF-16 files, a second
  byte-order mark, decimal commas, a missing brace, and a `for` with no name.
- Streams that don't block, a stalled standard error, a terminal, a limit on the output's size,
  signals while reading, searching and writing, and a file replaced in use or appended to itself.
  No output was lost without a failing exit code.
- A search through 800 pontoons of 500 berths and 500 sockets for the slowest `--assign`. The worst
  took 0.7 seconds, and none failed the program's own checks.
- Lopsided files: 200,000 pontoons, 200,000 berths on one socket, 100,000 sockets for one berth,
  300,000 amperages in one list, a name with 200,000 accents, and a 30 MB comment. Each took under
  3 seconds.

### For the owner to decide
These too follow README.md and NOTES.md. The four points above are still open.

5. **A marina with too few sockets can pass.** Two berths share one socket here. The check warns of
   it, but ends with `PASS: 2 berths checked, 0 failed` and exits with 0, so whoever reads only the
   last line or the code could order too few. `--assign` on the same file says `berth A2 still fails`
   and exits with 1. Should sharing fail a check, or be counted in the last line?

       pontoon A length 30m {
         pedestal P at 0m { socket S 16A }
         berth A1 at 1m cable 5m accepts 16A
         berth A2 at 2m cable 5m accepts 16A
       }

6. **A stale reservation hides a free socket.** Say A1 was moved after an `--assign`. The report says
   `no suitable socket is in reach`, and shows only S, 15m too far. It never mentions T, which is
   free and 0m away, and `--assign` says only that A1 still fails. The designer could order a socket
   or a longer cable, when deleting `for A1` would do. Should the report name T as well?

       pontoon A length 30m {
         pedestal P at 0m { socket S 16A for A1 }
         pedestal Q at 20m { socket T 16A }
         berth A1 at 20m cable 5m accepts 16A
       }
