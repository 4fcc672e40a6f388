# Reviews

## 2027-01-09, of c9a0761
One bug, of speed. No wrong figure, panic or broken CSV was found.

### Bug: `steps` takes minutes or seconds on one funnel, by the order of its lines
The input has 200 campaigns that `Lead` feeds, and that each send some leads back to it. It's written
in the natural order, with `Lead` first. `fast` has the same lines, with the campaigns named first.

    awk 'BEGIN {
      print "outcome Won\noutcome Lost\nLead -> Won: 8000\nLead -> Lost: 30000"
      for (i = 1; i <= 200; i++)
        printf "Lead -> C%d: %d\nC%d -> Lead: %d\nC%d -> Lost: %d\n", i, 300+2*i, i, 100+i, i, 200+i
    }' > slow
    (grep '^C.*Lost' slow; grep -v '^C.*Lost' slow) > fast
    tmp/main steps slow --from Lead
    tmp/main steps fast --from Lead

- **Right:** both take seconds. README.md says that lines may come in any order, and gives 6 seconds
  for 200 campaigns that feed one funnel. Those are the times that the owner called good enough, and
  return paths are what the program is for.
- **Seen,** on four cores: `slow` took 6 minutes 39 seconds, and `fast` 4 seconds, for the same rows.
  `solve` took 2.4 s and 0.06 s. On a funnel of the same kind with 400 campaigns, `solve` took 64 s
  and 0.6 s.

### For the owner to decide
Each of these follows README.md or NOTES.md, but could hurt a user.
1. **A typo in the first move's source gets no warning** (rule 8 excuses the first stage). In
   examples/software.funnel, write the first move as `Laed -> Demo: 400`. `forecast` then gives a
   profit of 7962.55 in place of 60442.51, and "Laed" is nowhere in its output. `steps --csv` starts
   from Laed, gives about 20% won in place of 9.41%, and has no sentence to say where it started.
   `forecast` and `--profit` have no start, so they could warn of a first stage with no `leads` line.
2. **A name can be a formula in `--csv`** (the open question in NOTES.md). A stage called `=1+1` or
   `+B` begins a cell just so. `007` and `3-4` are written bare too, and a spreadsheet may change them.
3. **A move from a name that begins with # is a comment.** `#1 Priority -> Won: 4` is dropped with no
   warning. The file is refused only if a line that isn't a comment has that name too.
4. **A move that's pasted twice is added up with no warning.** One win and one loss, with the win's
   line repeated, gives 66.67% won.
5. **A point is always a decimal point.** `cost Lead: 1.500` costs 1.50, though `1,500` is refused.
6. **A stage may be called Total.** `forecast` then has two rows of that name, which a lookup in a
   spreadsheet can't tell apart.

### What was tried
- About 27,000 random funnels, against a separate model in exact fractions. They had up to eight
  stages and three outcomes, with traps, dead ends, self-moves, repeated moves, counts of 0 and up to
  10^25, and commas and quotes in names. Every cell and the order of the rows agreed, as text and as
  CSV, for `solve`, `forecast`, `steps` and `--profit`, with `--by` from 0% to 100%. So did `target`'s
  verdicts, and each rate that it told was the nearest printable one that's enough.
- Odd text: CR and CR LF, byte-order marks, UTF-16, tabs, direction marks, joiners, Turkish case,
  notes after a count, and names that look like keywords or arrows.
- A file that's empty, cut short, doubled, a link or a folder, the program piped into itself, a full
  or closed output, and the refusals of `--csv`.
- Size: 30 stages that all lead to each other, a chain of 800, and 200 and 400 campaigns. Apart
  from funnels like the bug's, the times were within README.md's.
- No real spreadsheet was at hand, so the CSV was read with Python's reader.
