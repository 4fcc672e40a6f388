# Notes

## Open questions
None.

## Rules that must always hold
1. From every stage, the shares of all outcomes, including being stuck forever, add up to exactly
   one, and none is negative. The printed percentages add up to exactly 100 too.
2. Every figure counts all of the return paths, exactly. Nothing is rounded until it's printed.
3. A stage with no recorded exits is flagged, and its leads are never counted as an outcome.
4. A target is called reachable only if the required rate lies between zero and one.
5. If I bring a step to the rate that I'm told, I meet my target, and get the share and the cost
   that follow "Then". If I'm told that it's out of reach, no rate of that step meets it.
6. A line that the program can't understand is refused, and never skipped or guessed at.
7. No row of plain `steps` leaves my share lower than it is today.
8. A stage that no move leads to is always named in a warning, unless it's this run's start, by
   `--from` or by default, or has a `leads` line, even of 0. `forecast` and `--profit` have no
   start.
9. A share that `target` prints is at least the target exactly if the true share is. The best share
   is never printed below today's.
10. A forecast counts every lead once: each row's outcomes and stuck add up to exactly its leads, as
    printed too.
11. No row of `steps --profit` has less profit than today.
12. What I save with `--csv` opens as one table, and every row has as many cells as the header,
    whatever my names are.
13. Every name and figure in it is the one that the ordinary table shows, but for a gain's "%".

## Other rules that a user would notice
- Names ignore case, the kind and number of spaces between words, and invisible characters other
  than the tags in a flag. They keep one spelling. They can't begin with #, or have `->`, `:` or a
  control character in them.
- A `-`, `<` or `>` that touches an arrow is refused, as in `A --> B` or `A <-> B`. A name that
  begins or ends with one needs a space there.
- A comment with a line break in it other than LF or CR LF is refused, since it may hide a line.
- A second cost, value, `leads` or outcome line for a name is refused, and so is one for a name
  that's in no move, since that's probably a typo.
- Counts and leads are plain digits, and costs and values are decimals with no sign. A stage with no
  cost is free.
- A value for a stage is refused, and so are leads for an outcome. Stuck leads bring nothing, and nor
  does an outcome with no value. A value of 0 still counts as a `value` line.
- A lead that's in a stage now still pays for its visit there.
- No move may leave an outcome. An outcome may have a cost, which is paid once.
- A move with a count of 0 isn't a recorded exit, but `steps` ranks it. `target` also takes a step
  that isn't listed, between names that are.
- Starting at a stage is a visit to it, and so is each move from a stage to itself. Reaching an
  outcome isn't counted in a lead's total of visits.
- A stage with no recorded exits is visited and paid for once.
- A loop with no way out is flagged too. If any leads reach it, their visits are "endless", and so
  is their cost if any of its stages has one.
- One warning, after the others, names the stages that no other stage has a move to, in the order of
  `solve`'s rows. A move with a count of 0 counts here. It may name true second sources.
- Any line with an arrow is a move, so `cost Demo -> Won: 8` is one from a stage called "cost Demo".
- Warnings come first in every command's output, and don't change the exit code. With `--csv` they
  go to standard error, so that rules 3 and 8 hold and the file has only the table. The "Today, …"
  line of plain `steps --csv` follows them there, with no blank line between.
- The cost per outcome is the cost of all leads divided among those that reach it, or "-" if none do.
- When one rate changes, the stage's other exits shrink or grow in proportion to their counts. If it
  has no other recorded exit, the leads that don't take the step are stuck.
- Plain `steps` values a fix by the gain in the wanted share, whatever the values and leads are.
- Plain `steps` raises a rate, stopping at 100%, even if that makes no difference. If that rise would
  lower the wanted share, it lowers the rate by as many points instead, stopping at 0%.
- `steps --profit` shows the raised rate unless the lowered one gives more profit. An endless loss is
  worse than any other. Steps with the same profit stay in the file's order.
- If today's cost is endless, `steps --profit` says so, ranks nothing and exits with 0. With `--csv`,
  that sentence is an error, which follows the warnings, and it exits with 1.
- `forecast` has a row for each stage with more than 0 leads, and always a Total. Its cost includes
  the outcomes' costs. With no `value` line, it has no Revenue or Profit.
- If a row's cost is "endless", so is the Total's, and both profits are an "endless loss". A stage
  with 0 leads adds nothing, even if its cost is endless.
- `forecast` and `--profit` refuse `--from` and `--outcome` with exit code 2, before the file is
  read. They exit with 1 if no stage has more than 0 leads, as `--profit` does with no `value` line.
  A refusal names each option to drop, or each line to add.
- `--csv` is refused by `target`, and with `--exact`, with exit code 2 and before the file is read.
  That comes before a refusal of `--from` or `--outcome`.
- With `--csv`, "endless", "endless loss" and "-" stay as they are, and no gain at all is 0.00%. The
  file is UTF-8, with no byte-order mark.
- A target is a share of the leads from one starting stage that end in one outcome. There are no
  targets for cost.
- A target is reachable even if the rate has to fall, and the answer says that it has to.
- A target is met by any share that's at least as large. One that's already met needs no change.
  If today's rate can't be printed exactly, the answer says "about", as the rounded one may miss.
- If the step is a closed loop's first way out, every rate above 0% gives the same share. A target
  up to that share is called reachable, by any rise.
- A percentage on the command line needs its % sign. `--exact` wins over `--places`, which goes up
  to 255.
- `solve` rounds a row of shares by largest remainder, with ties to the first, so its last digit
  can differ from another command's.
- Each row of a forecast, Total too, is rounded from its own exact figures, so a column may not add
  up as printed. Its expected numbers are rounded by largest remainder, with ties to the first.
- Each sum of money is rounded by itself, half away from zero. Any loss has a minus sign, even -0.00,
  and a gain has a + unless it's exactly 0. Today's loss is given as "a profit of -5.00".
- A required rate and today's rate are rounded away from each other, and the change is the
  difference of the two as they're printed, so that it's enough. So `target` can say "rise from
  66.66%" of a rate that `steps` gives as 66.67%.
- `target` rounds each share, the best one too, half up, unless that puts it on the wrong side of
  the target, and then rounds it the other way. So today's share can differ from another command's
  in its last digit.
- An impossible rate is rounded away from zero. The rest round half up.
- There's no limit on a funnel's size, and the times in README.md are good enough. They hold in any
  order of the file's lines.
