# Leads That Loop Back

`leads` solves a sales funnel with return paths exactly. Leads move backward as well as forward, so
multiplying stage percentages is wrong: for the funnel in examples/, 40% × 44.4% × 40% says that
7.11% of leads are won, and the true share is 9.41%. It assumes that each move depends only on the
current stage.

Build it with `stet build -o tmp/leads`.

## Describe the funnel
Write a text file with lines like these. They may come in any order, but the order picks the default
start and outcome: where the first move is from, and the first outcome that's listed. So sorting the
file can change the question, unless you give `--from` and `--outcome`.

    Lead -> Demo: 400
    Demo -> Lead: 90
    Demo -> Won: 60
    Demo -> Lost: 250
    cost Demo: 80.50
    outcome Won
    outcome Lost
    value Won: 1500
    leads Demo: 40

A move has the number of times that it was made, and a cost is for one visit. A value is what one
lead brings by ending in that outcome, and `leads` is how many are in that stage now. Only `forecast`
and `steps --profit` need those two.

- A line that begins with # is a comment, even `#1 Priority -> Won: 4`.
- A move that's listed twice is added up, with no warning.
- A point is always a decimal point, so a cost of `1.500` is one and a half.

Any name that isn't an outcome is a stage. So a misspelled name makes a new stage, and every command
warns of the stages that no move leads to, apart from this run's start and any with a `leads` line,
even of 0. `forecast` and `steps --profit` have no start.

    Warning: no move leads to Dmeo, so check the spelling unless leads start there.

## Ask about it
**`solve`** gives each stage's eventual outcomes, visits and cost.

    $ tmp/leads solve examples/software.funnel
    Warning: Legal has no recorded exits, so its leads count as stuck.

    Where a lead ends up, and its average visits and cost on the way:

    From         Won    Lost  (stuck)  Visits    Cost  Cost per Won
    Lead       9.41%  89.41%    1.18%    2.42   96.00       1020.00
    Demo      20.88%  76.51%    2.61%    2.13  199.38        954.75
    Nurture    3.53%  96.03%    0.44%    1.91   37.50       1062.50
    Proposal  45.22%  49.13%    5.65%    1.58  249.84        552.50
    Legal      0.00%   0.00%  100.00%    1.00    0.00             -
    …

**`steps`** ranks the value of fixing any one step. It adds one percentage point to each rate in
turn, or as many as you say with `--by 5%`. Where that would lower your share, it cuts the rate by
as much instead. The stage's other exits shrink or grow in proportion. The last two columns show the
share if no lead took the step, and if all did.

    $ tmp/leads steps examples/software.funnel
    Warning: Legal has no recorded exits, so its leads count as stuck.

    Today, 9.41% of leads from Lead end in Won, at a cost of 1020.00 each.
    With one rate moved by 1% the way that helps, best first:

    Step                 Rate  New rate    Won      Gain  Cost per Won  Won at 0%  Won at 100%
    Demo -> Proposal   44.44%    45.44%  9.64%  +0.23 pt       1008.34      0.00%       24.04%
    Lead -> Demo       40.00%    41.00%  9.64%  +0.22 pt       1018.25      0.00%       22.07%
    Proposal -> Won    40.00%    41.00%  9.63%  +0.21 pt        995.26      0.00%       20.81%
    Demo -> Lost       33.33%    32.33%  9.58%  +0.17 pt       1012.22     15.47%        0.00%
    …

**`target`** finds the rate that one step needs for a share of the leads to be won. That rate is
rounded so that it's enough, and the last line is what you get at the rate as it's printed.

    $ tmp/leads target examples/software.funnel --step "Demo -> Proposal" --share 12%
    Warning: Legal has no recorded exits, so its leads count as stuck.

    Today, 9.41% of leads from Lead end in Won, at a cost of 1020.00 each.
    The target of 12% is reachable.
    Demo -> Proposal has to rise from 44.44% to 55.35% (+10.91 pt).
    Then 12.00% of leads from Lead end in Won, at a cost of 915.57 each.

**`forecast`** says what the leads that you have now will bring in. Each still pays for its visit to
the stage that it's in. Every row is rounded from its own exact figures, so a column may not add up
as it's printed.

    $ tmp/leads forecast examples/software.funnel
    Warning: Legal has no recorded exits, so its leads count as stuck.

    What becomes of the leads that you have now:

    From      Leads     Won    Lost  (stuck)    Revenue       Cost    Profit
    Lead       1000   94.12  894.12    11.76  141176.47   96000.00  45176.47
    Demo         40    8.35   30.60     1.05   12529.41    7975.00   4554.41
    Proposal     25   11.31   12.28     1.41   16957.72    6246.09  10711.63
    Total      1065  113.78  937.00    14.22  170663.60  110221.09  60442.51

**`steps --profit`** ranks the steps by that total profit. It tries each rate raised and lowered, and
shows whichever pays more. So it may advise fewer wins, where they cost more than they bring.

    $ tmp/leads steps examples/software.funnel --profit
    Warning: Legal has no recorded exits, so its leads count as stuck.

    Today, your leads bring a profit of 60442.51.
    With one rate moved by 1% the way that pays, best first:

    Step                 Rate  New rate    Revenue       Cost    Profit      Gain
    Proposal -> Won    40.00%    41.00%  174550.50  109985.31  64565.19  +4122.68
    Proposal -> Lost   30.00%    29.00%  173425.00  110424.01  63001.00  +2558.49
    Demo -> Proposal   44.44%    45.44%  174507.77  111594.91  62912.86  +2470.35
    …

**`--csv`** prints just the table of `forecast` or `steps`, or the first one of `solve`, for a
spreadsheet. Any warnings go to standard error, so you still see them. Plain `steps` follows them
with its "Today, …" line, which names the start and the outcome that it ranked.

    $ tmp/leads forecast examples/software.funnel --csv > q3.csv
    Warning: Legal has no recorded exits, so its leads count as stuck.
    $ cat q3.csv
    From,Leads,Won,Lost,(stuck),Revenue,Cost,Profit
    Lead,1000,94.12,894.12,11.76,141176.47,96000.00,45176.47
    …

The cells are those of the ordinary table, except that a gain of +0.23 pt is +0.23%. A cell with a
comma or a double quote is put in double quotes, with its own doubled. Names are otherwise written
as they are, in UTF-8, even one that looks like a formula, a column's heading or Total. So a
spreadsheet may run a name that begins with `=`, `+`, `-` or `@`, an outcome called Cost gives two
columns that heading, and a stage called Total gives a forecast two such rows.

If today's cost is endless, `steps --profit --csv` has nothing to rank, and fails with exit code 1.
A run that's refused leaves the file empty.

| Option | What it does |
|-|-|
| `--from STAGE` | Sets where leads start. The default is where the file's first move is from. |
| `--outcome NAME` | Sets the outcome that you want. The default is the first one listed. |
| `--places N` | Prints N decimal places, and not 2. |
| `--exact` | Prints fractions in lowest terms, with no rounding. |
| `--csv` | Prints just the table, as comma-separated values. |

`forecast` and `steps --profit` count all of your leads and outcomes, so they refuse `--from` and
`--outcome`. `target` has no table, so it refuses `--csv`. So does any command with `--exact`, since
a spreadsheet would read 1/2 as a date.

The file `-` is standard input. The exit code is 0 for any answer, including "not reachable", 1 for
a mistake or a missing line in the funnel, 2 for a bad option or an unreadable file, and 3 if output
was lost. A closed pipe, as with `| head`, ends it quietly with 141.

There's no limit on counts or stages. The time depends on the funnel's shape, and hardly at all on
the order of its lines. These are rough times on four cores:

| The funnel's shape | `solve` | `steps` |
|-|-|-|
| 30 stages that all lead to each other | under 0.1 s | 1.5 s |
| 50 of those | under 0.1 s | 25 s |
| Lead feeds 200 campaigns, and each sends some leads back to it | 0.1 s | 6 s |
| 400 of those | 1 s | 2 to 3 minutes |
| 400 campaigns feed the example, and get no leads back | 0.2 s | 3 s |
| 1,000 of those | 2 s | 1 minute |
| A chain of 800 stages, where each leads on and back | 15 s, and 1.2 GB | 1.5 minutes |

`steps --profit` takes about two thirds as long as plain `steps`, however many stages have leads.
`forecast` and `target` take at most about as long as `solve`.

## How sure the answers are
A lead *arrives* at a stage or an outcome each time that it starts or moves there. The *flow
equations* say that the leads who arrive at a stage leave it at your rates, unless they're stuck.

**Checked on every run.** These aren't proved. The program tests each one as it works, and stops with
an error if it fails:
- The arrivals that it finds satisfy the flow equations exactly, and none is negative.
- Solving the funnel again at a target's required rate gives exactly the target.
- A target that's called out of reach isn't met at a rate of 0% or of 100%.
- No row of `steps --profit` has less profit than today, or an endless loss.

**Proved,** for every funnel, in each run that passes those checks and has enough memory. All but the
last two are about the figures that are worked out once your file and options have been read. It's
only tested that those are read as you meant, and that each figure is printed in the right place.
- *Shares.* A stage's share of each outcome is the only one that the flow equations allow for leads
  who start there. The stuck share is counted too, and isn't just what's left over. Together they
  come to exactly one. Rounded, they add up to exactly 100%, and each is off by less than one in its
  last digit.
- *Stuck leads.* A stage is on the list of dead ends exactly if it has no recorded exits, and all of
  its leads are in the stuck share. No recorded moves lead to an outcome from a stage that's counted
  as stuck.
- *Stray stages.* A stage is on the list of those that no move leads to exactly if no other stage has
  a move to it, it has no `leads` line, and it isn't the run's start. Which start a run has, if any,
  is only tested.
- *Visits and cost.* Unless they're endless, a lead's visits count every arrival at a stage, and its
  cost charges for every arrival at a stage or an outcome. The cost per outcome is that cost over the
  outcome's share. Total visits are endless exactly if some leads reach a stuck stage that has exits.
  Finding the loops with no way out, and so which costs are endless, is only tested.
- *Changing a rate.* The step gets the rate that was asked for, the stage's other exits keep their
  proportions, and the other stages, the outcomes and the costs are left alone.
- *Plain `steps`* has every move, best first. Each one's figures are those of the funnel with that
  rate raised, as far as 100%, or else lowered, as far as 0%. It's lowered exactly if raising it
  would lower the share, and no row's share is below today's.
- *`target`* says "already met" exactly if today's share is enough.
  - A required rate lies between zero and one. So does the rounded rate that you're told, and that
    rate meets the target too. The share and the cost after "Then" are those of that rounded rate.
  - If any rate above 0% is said to do, today's is 0%, and every higher one gives the same share,
    which meets the target.
  - If a target is out of reach, no rate from 0% to 100% meets it, or beats the share that's called
    the best. Any rate that it's said to need is below 0% or above 100%.
  - Today's share, the one after "Then" and the one that any rise gives are each rounded to at least
    the target exactly if they meet it. The best share is rounded to less than a target that's out
    of reach, and to no less than today's share is.
- *`forecast`* picks exactly the stages with more than 0 leads, in order.
  - A stage's shares and cost are those above, for its own leads. Its revenue is the sum of each
    outcome's arrivals times its value, and its profit is that less the cost. The loss is endless
    exactly if the cost is.
  - The Total follows all of the leads together, each from the stage that it's in. That it comes to
    the sum of the rows is only tested.
  - A row's rounded outcomes and stuck add up to exactly its leads, and each is off by less than one
    in its last digit.
- *`steps --profit`* has every move, best first, unless today's cost is endless. Each one's money is
  the Total's with that rate raised, as far as 100%, or else lowered, as far as 0%. It's lowered
  exactly if that gives more profit, where an endless loss is worse than any other.
- *`--csv`.* Each table has a header, and every row has as many cells. If no cell has a line break,
  a strict reader of CSV gets back exactly those rows and cells, whatever commas and quotes they
  have. It's only tested that no name has a line break, that the cells are the ordinary table's, and
  that the file has nothing but the table. No real spreadsheet was tried, and one may change a name
  such as `007` or `3-4` as it opens the file.
- *Reading* has just one proof: a file is refused if it has a line that the program can't read, other
  than a blank line or a comment. Which lines it can read, and that each of them counts, is only
  tested.

The proofs that compare one rate with another are in src/proofs/, starting from shape.stet.

**Only tested:**
- Against an exact model that adds up all paths, on funnels with up to three outcomes, four stages
  and counts past 2^128, and in part against one that moves leads a step at a time:
  - That the checks above pass, so that there's an answer at all.
  - That every loop with no way out is found, which stages are in it, and so which single stages'
    visits and which costs are endless.
  - The printed warnings, tables and advice, including that each figure is in its own row and
    column, the gains, the order of ties, the change in points that a target needs, and the rate
    that an impossible target would need.
  - That the shares in `target` are rounded half up wherever that keeps them on their side of it.
  - That a forecast's Total is the sum of its rows, that its `--exact` numbers add up to its leads,
    and that the rounded ones go by largest remainder, with ties to the first.
  - That each line of the file ends up in the funnel with its own names and number, in any order.
- On generated files with up to seven stages: that the warning of stray stages comes last and names
  them in order, and that each command excuses its own start, if it has one, and no other.
- On generated funnels with commas, quotes and spaces in their names: that the csv library reads
  `--csv` as one table, with the cells of the ordinary one.
- On generated funnels: that with `--csv`, standard error has just the warnings, and for plain
  `steps` the "Today, …" line.
- On both shapes with campaigns, in four orders of their lines: that every command gives the same
  rows, in about the same time.
- For every Unicode character: that a name with it is refused, or is the same in both tables.
- On one small file: that an invisible character anywhere, or other spacing in a name, never changes
  the figures.
- By examples: which lines are refused, the options and exit codes, when an impossible target has
  no rate at all, and the rounding and wording of the rest of the text.
