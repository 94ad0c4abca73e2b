# Notes

## Open questions about the spec
- **Which limits make a large error, a run or a trend?** The spec gives none. The relay uses the
  usual Westgard rules (README.md lists them), on each component by itself.
- **When has an analyzer recovered?** After three passing checks in a row.
- **What if there is no other analyzer for a doubtful sample?** Its caller waits for one, with no
  time limit. The sample doesn't go back to the analyzer that it was last recalled from, even once
  that has recovered. So in a lab with one analyzer, the operator has to ask again.
- **Should anything outlive a restart?** Nothing is saved. So that a restart can't clear a failure,
  an analyzer that the relay hasn't seen has to pass three checks too. A run or a trend that was
  building up is forgotten.
- **Who may call?** Analyzers need a token, since a failed one could otherwise come back under a new
  name. Operators don't sign in.

## Rules that must always hold
1. I never get an answer as final unless its analyzer passed a check before it and a check after it.
2. A failed check recalls exactly the answers that its analyzer gave since its last good check.
3. A failed analyzer gets only reference samples until it recovers, even if it dials in again.
4. A check never passes with a large error, a run or a trend in any component.
5. If my answer is recalled, my sample goes to another analyzer while I wait.
6. While I stay connected my sample isn't lost, and I get one final answer for it, which is the one
   that was measured for it. Nobody else gets it.
