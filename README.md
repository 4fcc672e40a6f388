# Leads That Loop Back

`leads` is a command for marketers. You give it counts of how leads moved between the stages of your
sales funnel. It tells you how many will be won in the end, what they cost, and which step is most
worth fixing.

Leads move backward as well as forward, so multiplying stage percentages gives the wrong answer. For
the funnel in examples/, 40% × 44.4% × 40% says that 7.11% of leads are won, and the true share is
9.41%. `leads` counts every return path exactly. It assumes that each move depends only on the
current stage.

## Try it
In this folder, build the program with `stet build -o tmp/leads`. Then run `solve`, which gives each
stage's eventual outcomes, visits and cost.

    $ tmp/leads solve examples/software.funnel
    Warning: Legal has no recorded exits, so its leads count as stuck.

    Where a lead ends up, and its average visits and cost on the way:

    From         Won    Lost  (stuck)  Visits    Cost  Cost per Won
    Lead       9.41%  89.41%    1.18%    2.42   96.00       1020.00
    Demo      20.88%  76.51%    2.61%    2.13  199.38        954.75
    Nurture    3.53%  96.03%    0.44%    1.91   37.50       1062.50
    Proposal  45.22%  49.13%    5.65%    1.58  249.84        552.50
    Legal      0.00%   0.00%  100.00%    1.00    0.00             -

    The average lead that starts at Lead:

    At        Visits  Cost per visit   Cost
    Lead        1.18            5.00   5.88
    Demo        0.53           80.00  42.35
    Nurture     0.47            1.50   0.71
    Proposal    0.24          200.00  47.06
    Legal       0.01            0.00   0.00

So 9.41% of the leads at the stage Lead are won, and you spend 1020.00 for each win. Another 1.18%
are stuck, because they reach Legal and no lead was ever seen to leave it.

## Describe the funnel
Write a text file with lines like these. They may come in any order, but the order picks the default
start and outcome: where the first move is from, and the first outcome that's listed. So sorting the
file can change the question, unless you give `--from` and `--outcome`.

    Lead -> Demo: 400
    Demo -> Lead: 90
    Demo -> Won: 60
    Demo -> Lost: 250
    cost Demo: 80.50
    outcome Won
    outcome Lost
    value Won: 1500
    leads Demo: 40

A move has the number of times that it was made, and a cost is for one visit. A value is what one
lead brings by ending in that outcome, and `leads` is how many are in that stage now. Only `forecast`
and `steps --profit` need those two.

- A line that begins with # is a comment, even `#1 Priority -> Won: 4`.
- A move that's listed twice is added up, with no warning.
- A point is always a decimal point, so a cost of `1.500` is one and a half.

Any name that isn't an outcome is a stage. So a misspelled name makes a new stage, and every command
warns of the stages that no move leads to, apart from this run's start and any with a `leads` line,
even of 0. `forecast` and `steps --profit` have no start.

    Warning: no move leads to Dmeo, so check the spelling unless leads start there.

## Ask more about it
**`steps`** ranks the value of fixing any one step, by how much it adds to the share of leads that
are won, whatever their values are. It adds one percentage point to each rate in turn, or as many as
you say with `--by 5%`. Where that would lower your share, it cuts the rate by as much instead. The
last two columns show the share if no lead took the step, and if all did. Whenever a command changes
a rate, the stage's other exits shrink or grow in proportion to their counts.

    $ tmp/leads steps examples/software.funnel
    Warning: Legal has no recorded exits, so its leads count as stuck.

    Today, 9.41% of leads from Lead end in Won, at a cost of 1020.00 each.
    With one rate moved by 1% the way that helps, best first:

    Step                 Rate  New rate    Won      Gain  Cost per Won  Won at 0%  Won at 100%
    Demo -> Proposal   44.44%    45.44%  9.64%  +0.23 pt       1008.34      0.00%       24.04%
    Lead -> Demo       40.00%    41.00%  9.64%  +0.22 pt       1018.25      0.00%       22.07%
    Proposal -> Won    40.00%    41.00%  9.63%  +0.21 pt        995.26      0.00%       20.81%
    Demo -> Lost       33.33%    32.33%  9.58%  +0.17 pt       1012.22     15.47%        0.00%
    Lead -> Lost       30.00%    29.00%  9.57%  +0.16 pt       1019.12     14.55%        0.00%
    Proposal -> Lost   30.00%    29.00%  9.56%  +0.15 pt       1005.51     14.24%        0.00%
    Demo -> Nurture    22.22%    21.22%  9.53%  +0.12 pt       1013.21     12.02%        0.00%
    Proposal -> Legal   5.00%     4.00%  9.52%  +0.11 pt       1009.29      9.98%        0.00%
    Lead -> Nurture    30.00%    29.00%  9.51%  +0.10 pt       1018.86     12.08%        0.00%
    Proposal -> Demo   25.00%    24.00%  9.49%  +0.08 pt       1006.92     11.10%        0.00%
    Nurture -> Lead    37.50%    38.50%  9.46%  +0.04 pt       1020.00      8.00%       13.33%
    Nurture -> Lost    62.50%    61.50%  9.46%  +0.04 pt       1020.00     13.33%        8.00%

**`target`** finds the rate that one step needs for a share of the leads to be won. That rate is
rounded so that it's enough.

    $ tmp/leads target examples/software.funnel --step "Demo -> Proposal" --share 12%
    Warning: Legal has no recorded exits, so its leads count as stuck.

    Today, 9.41% of leads from Lead end in Won, at a cost of 1020.00 each.
    The target of 12% is reachable.
    Demo -> Proposal has to rise from 44.44% to 55.35% (+10.91 pt).
    Then 12.00% of leads from Lead end in Won, at a cost of 915.57 each.

Only the line after "Then" uses a rate as it's printed. A row of `steps` gives its figures at the
exact new rate, and not at the rounded one that it prints.

**`forecast`** says what the leads that you have now will bring in. Each still pays for its visit to
the stage that it's in. Every row is rounded from its own exact figures, so a column may not add up
as it's printed.

    $ tmp/leads forecast examples/software.funnel
    Warning: Legal has no recorded exits, so its leads count as stuck.

    What becomes of the leads that you have now:

    From      Leads     Won    Lost  (stuck)    Revenue       Cost    Profit
    Lead       1000   94.12  894.12    11.76  141176.47   96000.00  45176.47
    Demo         40    8.35   30.60     1.05   12529.41    7975.00   4554.41
    Proposal     25   11.31   12.28     1.41   16957.72    6246.09  10711.63
    Total      1065  113.78  937.00    14.22  170663.60  110221.09  60442.51

**`steps --profit`** ranks the steps by that total profit. It tries each rate raised and lowered, and
shows whichever pays more. So it may advise fewer wins, where they cost more than they bring.

    $ tmp/leads steps examples/software.funnel --profit
    Warning: Legal has no recorded exits, so its leads count as stuck.

    Today, your leads bring a profit of 60442.51.
    With one rate moved by 1% the way that pays, best first:

    Step                 Rate  New rate    Revenue       Cost    Profit      Gain
    Proposal -> Won    40.00%    41.00%  174550.50  109985.31  64565.19  +4122.68
    Proposal -> Lost   30.00%    29.00%  173425.00  110424.01  63001.00  +2558.49
    Demo -> Proposal   44.44%    45.44%  174507.77  111594.91  62912.86  +2470.35
    Proposal -> Demo   25.00%    24.00%  172040.96  109656.94  62384.02  +1941.52
    Proposal -> Legal   5.00%     4.00%  172697.32  110370.54  62326.78  +1884.27
    Demo -> Lost       33.33%    32.33%  173413.52  111269.10  62144.42  +1701.91
    Demo -> Nurture    22.22%    21.22%  172616.56  110835.39  61781.17  +1338.66
    Lead -> Demo       40.00%    41.00%  174048.20  112352.96  61695.24  +1252.74
    Lead -> Lost       30.00%    29.00%  173052.63  111761.02  61291.61   +849.10
    Lead -> Nurture    30.00%    29.00%  172147.37  111120.75  61026.62   +584.11
    Nurture -> Lead    37.50%    38.50%  171350.40  110688.12  60662.28   +219.77
    Nurture -> Lost    62.50%    61.50%  171350.40  110688.12  60662.28   +219.77

## Save a table for a spreadsheet
`--csv` prints just the table of `forecast` or `steps`, or the first one of `solve`. Add `> q3.csv`
to save it. Any warnings go to standard error, so you still see them and they aren't in the file.
Plain `steps` follows them with its "Today, …" line, which names the start and the outcome that it
ranked.

    $ tmp/leads forecast examples/software.funnel --csv
    Warning: Legal has no recorded exits, so its leads count as stuck.
    From,Leads,Won,Lost,(stuck),Revenue,Cost,Profit
    Lead,1000,94.12,894.12,11.76,141176.47,96000.00,45176.47
    Demo,40,8.35,30.60,1.05,12529.41,7975.00,4554.41
    Proposal,25,11.31,12.28,1.41,16957.72,6246.09,10711.63
    Total,1065,113.78,937.00,14.22,170663.60,110221.09,60442.51

The cells are those of the ordinary table, except that a gain of +0.23 pt is +0.23%. A cell with a
comma or a double quote is put in double quotes, with its own doubled. Names are otherwise written
as they are, in UTF-8, even one that looks like a formula, a column's heading or Total. So a
spreadsheet may run a name that begins with `=`, `+`, `-` or `@`, an outcome called Cost gives two
columns that heading, and a stage called Total gives a forecast two such rows.

If today's cost is endless, `steps --profit --csv` has nothing to rank, and fails with exit code 1.
A run that's refused leaves the file empty.

## Options and exit codes
| Option | What it does |
|-|-|
| `--from STAGE` | Sets where leads start. The default is where the file's first move is from. |
| `--outcome NAME` | Sets the outcome that you want. The default is the first one listed. |
| `--places N` | Prints N decimal places, and not 2. |
| `--exact` | Prints fractions in lowest terms, with no rounding. |
| `--csv` | Prints just the table, as comma-separated values. |

`forecast` and `steps --profit` count all of your leads and outcomes, so they refuse `--from` and
`--outcome`. `target` has no table, so it refuses `--csv`. So does any command with `--exact`, since
a spreadsheet would read 1/2 as a date.

The file `-` is standard input. The exit code is 0 for any answer, including "not reachable", 1 for
a mistake or a missing line in the funnel, and 2 for a bad option or an unreadable file. Exit code 3
is for lost standard output alone. A warning that can't be written to standard error doesn't change
the code. A closed pipe, as with `| head`, ends the program quietly with 141.

## How long it takes
There's no limit on counts or stages. The time depends on the funnel's shape, and hardly at all on
the order of its lines. These are rough times on four cores:

| The funnel's shape | `solve` | `steps` |
|-|-|-|
| 30 stages that all lead to each other | under 0.1 s | 1.5 s |
| 50 of those | under 0.1 s | 25 s |
| Lead feeds 200 campaigns, and each sends some leads back to it | 0.1 s | 6 s |
| 400 of those | 1 s | 2 to 3 minutes |
| 400 campaigns feed the example, and get no leads back | 0.2 s | 3 s |
| 1,000 of those | 2 s | 1 minute |
| A chain of 800 stages, where each leads on and back | 15 s, and 1.2 GB | 1.5 minutes |

`steps --profit` takes about two thirds as long as plain `steps`, however many stages have leads.
`forecast` and `target` take at most about as long as `solve`.

## How sure the answers are
**Some things are checked on every run,** and the program stops with an error if one fails. It checks
that its solution accounts for every lead at every stage, that a target's exact rate gives the
target, and that neither 0% nor 100% meets a target that's out of reach. It also checks that no row
of `steps --profit` has less profit than today.

**These things are proved** for every funnel, in any run that passes those checks and has enough
memory. They're about what's worked out after your file is read, and before it's printed.
- From every stage, the shares of the outcomes and of being stuck add up to exactly one, and to
  exactly 100% once they're rounded. Each outcome's share is the only one that your counts allow.
- Every stage with no recorded exits is found, and its leads count as stuck.
- Visits and costs count every return to a stage, unless they're endless.
- A forecast's rounded outcomes and stuck leads add up to exactly the leads in their row.
- A ranking has every move, best first, with the figures that you'd get by changing just that rate.
  Plain `steps` never advises a change that lowers your share.
- The rate that `target` tells you is from 0% to 100%, and meets your target even though it's
  rounded. If a target is called out of reach, no rate of that step meets it.

**Other things are only tested.** Among them are reading your file and options as you meant them,
finding the loops with no way out and so the endless costs, a forecast's Total being the sum of its
rows, the Gain columns, the wording, and printing each figure in its right place. So is whether the
checks above pass. Many tests compare the program with one of two models, on small generated funnels.
CSV was read back with a library, but no real spreadsheet was tried, and one may change a name such
as `007` or `3-4` as it opens the file.

To run the proofs and the tests, use `stet prove` and `stet test --scripts`. A few smaller things are
proved too, and `stet prove --list-claims` lists them all.
