# Reviews

## 2027-01-06, of 0c64421
**No bug was found.**

### What was tried
- 12,000 generated files, against a model and an assignment solver that share no code with the
  project. They had fingers, ties, huge lengths and amperages, reservations in another case, all
  three line ends, and comments that look like sockets or aren't UTF-8. The verdicts, candidates and
  distances agreed. `--assign` always had the best score, kept every byte, named the right berths
  and left its own output unchanged. A damaged copy of each file never caused a panic.
- Odd numbers, Unicode names, a berth named `for`, bad reservations, a file joined to itself, and
  examples/dock.marina cut short at every byte.
- A link, a folder, a slow pipe, a full disk, closed streams, and a reader that stalls or leaves.
- Time. `--assign` took under 1 second on each of seven pontoons with 500 berths and 500 sockets,
  and under 2 seconds on 200,000 berths at 100 to a pontoon. It took 24 seconds where 2,000 berths
  all reach 2,000 sockets, and 55 on a sparse pontoon with 50,000 of each, much as README.md says.

### For the owner to decide
These follow README.md and NOTES.md, so they aren't bugs, but each could hurt a user.

1. **`pontoon --assign dock.marina > dock.marina` loses the layout.** The shell empties the file,
   and the command then says ``expected `pontoon`, found the end of the file``. README.md warns of
   this, but the help doesn't. Should there be a safe way to update a file?
2. **`--assign` can take the power from a berth that passed, and shared with nobody.** Here a
   check passes A1, and fails A2 and A3. `--assign` serves those two, as that takes less cable, and
   says `berth A1 still fails`, though it didn't fail before. Should a berth that passes come first,
   or get another message?

       pontoon A length 30m {
         pedestal P at 10m { socket S 16A }
         pedestal Q at 14m { socket T 16A }
         berth A1 at 5m cable 5m accepts 16A
         berth A2 at 11m cable 5m accepts 16A
         berth A3 at 13m cable 5m accepts 16A
       }

3. **With too few sockets, accepting more can cost a berth its power.** Here T goes to A3, 20m away,
   and A2, 2m away, gets nothing. If A2 accepts only `16A`, it gets T. Should the steps down the
   lists decide who goes without?

       pontoon A length 30m {
         pedestal P at 0m { socket S 32A socket T 16A }
         berth A1 at 1m cable 20m accepts 32A
         berth A2 at 2m cable 20m accepts 32A, 16A
         berth A3 at 20m cable 20m accepts 16A
       }

4. **A berth can be moved to a later amperage without a word.** This is NOTES.md's first open
   question. With one socket of each, a berth that accepts `32A, 16A` gets the 16A if another
   accepts only `32A`. The exit code is 0, and nothing says which berths missed their first choice.
