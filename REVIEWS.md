# Reviews

## 2027-01-09, of c9a0761
One bug, of speed. No wrong figure, panic or broken CSV was found.

### Bug: `steps` takes minutes or seconds on one funnel, by the order of its lines
The input has 200 campaigns that `Lead` feeds, and that each send some leads back to it. It's written
in the natural order, with `Lead` first. `fast` has the same lines, with the campaigns named first.

    awk 'BEGIN {
      print "outcome Won\noutcome Lost\nLead -> Won: 8000\nLead -> Lost: 30000"
      for (i = 1; i <= 200; i++)
        printf "Lead -> C%d: %d\nC%d -> Lead: %d\nC%d -> Lost: %d\n", i, 300+2*i, i, 100+i, i, 200+i
    }' > slow
    (grep '^C.*Lost' slow; grep -v '^C.*Lost' slow) > fast
    tmp/main steps slow --from Lead
    tmp/main steps fast --from Lead

- **Right:** both take seconds. README.md says that lines may come in any order, and gives 6 seconds
  for 200 campaigns that feed one funnel. Those are the times that the owner called good enough, and
  return paths are what the program is for.
- **Seen,** on four cores: `slow` took 6 minutes 39 seconds, and `fast` 4 seconds, for the same rows.
  `solve` took 2.4 s and 0.06 s. On a funnel of the same kind with 400 campaigns, `solve` took 64 s
  and 0.6 s.

### For the owner to decide
Each of these follows README.md or NOTES.md, but could hurt a user.
1. **A typo in the first move's source gets no warning** (rule 8 excuses the first stage). In
   examples/software.funnel, write the first move as `Laed -> Demo: 400`. `forecast` then gives a
   profit of 7962.55 in place of 60442.51, and "Laed" is nowhere in its output. `steps --csv` starts
   from Laed, gives about 20% won in place of 9.41%, and has no sentence to say where it started.
   `forecast` and `--profit` have no start, so they could warn of a first stage with no `leads` line.
2. **A name can be a formula in `--csv`** (the open question in NOTES.md). A stage called `=1+1` or
   `+B` begins a cell just so. `007` and `3-4` are written bare too, and a spreadsheet may change them.
3. **A move from a name that begins with # is a comment.** `#1 Priority -> Won: 4` is dropped with no
   warning. The file is refused only if a line that isn't a comment has that name too.
4. **A move that's pasted twice is added up with no warning.** One win and one loss, with the win's
   line repeated, gives 66.67% won.
5. **A point is always a decimal point.** `cost Lead: 1.500` costs 1.50, though `1,500` is refused.
6. **A stage may be called Total.** `forecast` then has two rows of that name, which a lookup in a
   spreadsheet can't tell apart.

### What was tried
- About 27,000 random funnels, against a separate model in exact fractions. They had up to eight
  stages and three outcomes, with traps, dead ends, self-moves, repeated moves, counts of 0 and up to
  10^25, and commas and quotes in names. Every cell and the order of the rows agreed, as text and as
  CSV, for `solve`, `forecast`, `steps` and `--profit`, with `--by` from 0% to 100%. So did `target`'s
  verdicts, and each rate that it told was the nearest printable one that's enough.
- Odd text: CR and CR LF, byte-order marks, UTF-16, tabs, direction marks, joiners, Turkish case,
  notes after a count, and names that look like keywords or arrows.
- A file that's empty, cut short, doubled, a link or a folder, the program piped into itself, a full
  or closed output, and the refusals of `--csv`.
- Size: 30 stages that all lead to each other, a chain of 800, and 200 and 400 campaigns. Apart
  from funnels like the bug's, the times were within README.md's.
- No real spreadsheet was at hand, so the CSV was read with Python's reader.

## 2027-01-09, a second review, of 145a051
The code is the same as above. One more case of slowness, and no wrong figure or panic.

### Bug: naming the campaigns first can be the slow order too
Above, the campaigns had to come first. Here they have to come last, so a cure should be tried on
both inputs. This is the example funnel, with 400 campaigns that feed it and get no leads back.

    awk 'BEGIN { for (i = 1; i <= 400; i++)
      printf "C%d -> Lead: %d\nC%d -> Lost: %d\n", i, 100+i, i, 2000+i }' > ads
    cat ads examples/software.funnel > slow
    cat examples/software.funnel ads > fast
    tmp/main steps slow --from C1
    tmp/main steps fast --from C1

- **Right:** both take seconds, as `fast` shows that they can. README.md says that lines may come in
  any order, and gives 80 seconds for 400 campaigns. `slow` is in the order that a lead travels.
- **Seen,** on four cores: `slow` took 3 minutes 48 seconds, and `fast` 3.7 s, for the same rows.
  With 1,000 campaigns, `forecast` took 13 s against 0.1 s, and
  `target --from C1 --step "Demo -> Proposal" --share 0.5%` took 43 s against 0.4 s.
- It needs no return path. With 2,000 such campaigns, and just `Lead -> Won: 8000` and
  `Lead -> Lost: 30000` for a funnel, `solve` took 5 minutes with the campaigns' `Lost` lines first,
  and 21 s with `Lead` first. `target` took 6 minutes against 0.7 s.

### For the owner to decide
Each of these follows README.md or NOTES.md, but could hurt a user.
1. **Sorting the file changes the question,** though lines may come "in any order". After
   `sort examples/software.funnel`, `steps` ranks the ways to get more leads from Demo into Lost, and
   its best advice is to cut `Demo -> Proposal`. The text names both. With `--csv`, the header says
   Lost, but nothing says that the leads start at Demo.
2. **The cost after "Then" isn't that of the rate that I'm told,** and the gap is large for a rare step.
   Take `Ad -> Lead: 30`, `Ad -> Lost: 999970`, one lead won and one lost, and `cost Ad: 0.01`. For
   `--step "Ad -> Lead" --share 0.002%`, it says to rise to 0.01%, and then each win costs 500.00. At
   that rate it costs 200.00. The rate that's needed is 0.004%, and nothing suggests `--places`.
3. **`target` can print a best share below today's.** With `Lead -> Won: 200000`,
   `Lead -> Lost: 100000` and `Lead -> Legal: 1`, `--step "Legal -> Won" --share 70%` says "Today,
   66.67%" and "The best that it can give is 66.66%", of a change that helps. The example does it with
   `--from Demo --step "Legal -> Nurture" --share 50% --places 0`: 21% today, and 20% at best.
4. **An outcome may be named like a column,** such as `Cost` or `(stuck)`. The header then has that
   name twice, as the rows did with Total above.

### What was tried
- 10,000 random funnels against a new exact model, for what the first review doesn't list: `solve`'s
  second table, the warnings as text and beside `--csv`, and 40,000 answers of `target --exact`, with
  `--from`, `--outcome`, steps that aren't listed, and targets at the very edge of reach. All agreed,
  including the costs, the best shares and the impossible rates.
- The command line: repeated, misplaced, empty and malformed options, and odd file names.
- A FIFO, `/dev/stdin`, pipes that don't block or that stall for two minutes, a full or closed standard
  error, signals during `steps`, and one core against four.
- Size: a log of 12 million single moves (11 s and 2.4 GB), 400 outcomes, a drip campaign of 200
  stages, `--exact` on large funnels, and `--places 255`.
- There was still no real spreadsheet to try. README.md's list of what's proved wasn't checked again.
