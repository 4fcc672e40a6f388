# Notes

## Rules that must always hold
1. Every lead is counted once. From every stage, the shares of all outcomes, including being stuck
   forever, add up to exactly one, and none is negative. As they're printed, they add up to exactly
   100%, and the outcomes and stuck in a forecast's row add up to exactly its leads.
2. Every figure counts all of the return paths, exactly. Nothing is rounded until it's printed.
3. A stage with no recorded exits is flagged, and its leads are never counted as an outcome.
4. A stage that no move leads to is always named in a warning, unless it's this run's start, by
   `--from` or by default, or has a `leads` line, even of 0. `forecast` and `--profit` have no start.
5. A line that the program can't understand is refused, and never skipped or guessed at.
6. A target is called reachable only if the required rate lies between zero and one. If I bring the
   step to the rate that I'm told, I meet my target, and get the share and the cost that follow
   "Then". If I'm told that it's out of reach, no rate of that step meets it.
7. A share that `target` prints is at least the target exactly if the true share is. The best share
   is never printed below today's.
8. No row of `steps` is worse than today: in share for plain `steps`, or in profit for `--profit`.
9. What I save with `--csv` opens as one table, and every row has as many cells as the header,
   whatever my names are. Every name and figure in it is the one that the ordinary table shows, but
   for a gain's "%".

## Other rules that a user would notice
These are the ones that neither SPEC.md nor README.md gives.

### The file
- Names ignore case, the kind and number of spaces between words, and invisible characters other
  than the tags in a flag. They keep one spelling.
- Any line with an arrow is a move, so `cost Demo -> Won: 8` is one from a stage called "cost Demo".
- A move with a count of 0 isn't a recorded exit. But it does lead to its stage, and `steps` ranks it.
- A stage with no cost is free. An outcome may have a cost, which is paid once and counts in every
  total. Stuck leads bring nothing, and nor does an outcome with no value. A value of 0 still counts
  as a `value` line.

### Refusals
- A file is refused, with the number of the line, for:
  - a name that begins with #, or has `->`, `:` or a control character in it
  - a `-`, `<` or `>` that touches an arrow, as in `A --> B` or `A <-> B`, so a name that begins or
    ends with one needs a space there
  - a comment with a line break in it other than LF or CR LF, since it may hide a line
  - a count or leads that aren't plain digits, or a cost or value that isn't a decimal with no sign
  - a second cost, value, `leads` or outcome line for a name, or one for a name that's in no move
  - a move that leaves an outcome, a value for a stage, or leads for an outcome
- `forecast` and `--profit` refuse a file where no stage has more than 0 leads, and `--profit` one
  with no `value` line. The message names each line to add.
- Options that don't go together are refused before the file is read: `--csv` first, and then
  `--from` and `--outcome`, where the message names each one to drop.
- A percentage on the command line needs its % sign, and `--places` goes up to 255.

### Warnings
- Warnings come first in every command's output, and don't change the exit code. With `--csv`, no
  blank line parts them from the "Today, …" line or the error that follows.
- A loop with no way out is flagged, as a stage with no exits is.
- One warning, after the others, names the stages that no other stage has a move to, in the order of
  `solve`'s rows. It may name true second sources.

### Figures
- Starting at a stage is a visit to it, and so is each move from a stage to itself. Reaching an
  outcome isn't counted in a lead's total of visits. A stage with no recorded exits is visited and
  paid for once.
- If any leads reach a loop with no way out, their visits are "endless", and so is their cost if any
  of its stages has one. If a forecast's row has such a cost, so does the Total, and both profits are
  an "endless loss". A stage with 0 leads adds nothing, even if its cost is endless.
- The cost per outcome is the cost of all leads divided among those that reach it, or "-" if none do.
- `forecast` has a row for each stage with more than 0 leads, and always a Total. With no `value`
  line, it has no Revenue or Profit.

### Changing a rate
- If the stage has no other recorded exit, the leads that don't take the step are stuck.
- `steps` stops a rate at 0% or 100%, and shows the raised one unless that lowers the share, or with
  `--profit` unless the lowered one pays more. An endless loss is worse than any other. Steps that
  tie stay in the file's order.
- If today's cost is endless, `steps --profit` without `--csv` says so, ranks nothing and exits with 0.
- `target` also takes a step that isn't listed, between names that are.
- A target is met by any share that's at least as large. One that's already met needs no change. If
  today's rate can't be printed exactly, the answer says "about", as the rounded one may miss.
- A target is reachable even if the rate has to fall, and the answer says that it has to.
- If the step is a closed loop's first way out, every rate above 0% gives the same share. A target
  up to that share is called reachable, by any rise.

### Printing
- Each figure is rounded by itself, half away from zero, with these exceptions. So one figure can
  differ between commands in its last digit.
  - A row of shares in `solve`, or of expected leads in `forecast`, is rounded by largest remainder,
    with ties to the first.
  - `target` rounds a share the other way if it would be on the wrong side of the target.
  - A required rate and today's rate are rounded away from each other, and the change is their
    difference as they're printed, so that it's enough. An impossible rate is rounded away from zero.
- Any loss has a minus sign, even -0.00, and a gain has a + unless it's exactly 0. Today's loss is
  given as "a profit of -5.00".
- `--exact` wins over `--places`.
- A CSV file has no byte-order mark.
