# Notes

## Open questions
SPEC.md doesn't settle these. Each says what the program does until the owner decides.

- **When one rate rises, who gives way?** The stage's other exits shrink in proportion to their
  counts. If it has no other recorded exit, the leads that don't take the step are stuck.
- **What is a target?** A share of the leads from one starting stage that end in one outcome. There
  are no targets for cost.
- **What is the value of fixing a step?** The gain in that share, and the new cost of each such
  outcome. Outcomes have no price, so it isn't revenue.
- **Is a target reachable if the rate has to fall,** as a rate of loss does? Yes, if the required
  rate is between zero and one. The answer says that it has to fall.

## Rules that must always hold
1. From every stage, the shares of all outcomes, including being stuck forever, add up to exactly
   one, and none is negative. The printed percentages add up to exactly 100 too.
2. Every figure counts all of the return paths, exactly. Nothing is rounded until it's printed.
3. A stage with no recorded exits is flagged, and its leads are never counted as an outcome.
4. A target is called reachable only if the required rate lies between zero and one.
5. If I bring a step to the rate that I'm told, I meet my target. If I'm told that it's out of
   reach, no rate of that step meets it.
6. A line that the program can't understand is refused, and never skipped or guessed at.
