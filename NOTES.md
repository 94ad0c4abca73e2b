# Notes

## Open questions about the spec
- **Should a sample that's kept for another analyzer wait for that one?** It doesn't, and goes to
  whichever is free. So two samples that hang both of two analyzers can be tried for ever: each is
  kept for the analyzer that's busy with the other, and goes back to the one that it has just hung.
  Their callers hear nothing until that pattern breaks, as when an analyzer stays away. Other samples
  are still answered. Ending it would take a new rule, such as a limit on tries with no exception.
- **Should a sample that has come back twice have a batch to itself?** It only begins one, so newer
  samples may follow it. If fresh bad samples keep arriving, and one follows it every time, a good
  sample is recalled for as long as that lasts. And while good ones follow a bad one, no try counts
  against it. A batch of its own would end both, for one more check each time.

## Rules that must always hold
1. I never get an answer as final unless its analyzer passed a check before it and a check after it.
2. A failed check recalls exactly the answers that its analyzer gave since its last good check.
3. A failed analyzer gets only reference samples until it recovers, even if it dials in again.
4. A check never passes with a large error, a run or a trend in any component.
5. If my answer is recalled, my sample is measured again while I wait. It goes back to the analyzer
   that it was last recalled from only when that has recovered and no other is in service.
6. While I stay connected, my request is open, or has ended in exactly one `final` or `abandoned`,
   after which I hear no more of it. It's abandoned just when README.md's rule says so. A final
   answer is the one that was measured for my sample, and nobody else gets it.
7. Another sample that hangs, disconnects or spoils every analyzer doesn't keep mine from its
   answer, even in a lab with one analyzer.

## Other rules
- Samples go first come, first served. One that comes back, by a recall or a disconnection, keeps
  its place the first time. After that it goes behind those that were waiting when it was last
  handed out, and an analyzer's held answers get their closing check before it's given that sample.
- When no sample is waiting for an analyzer, its closing check comes at once, even if the batch isn't
  full. One check closes a batch and opens the next.
- Operators never see a held or recalled reading.
- An operator who hangs up, or sends a bad line, gives up their open requests. Closing the sending
  side is hanging up, so `echo measure meal | nc -N …` gets `queued` and nothing more.
- If an analyzer disconnects or is dropped, its held answers are discarded. Those samples and the one
  in progress go back in line, with no `recalled` notice, and that analyzer may get them again.
  Only the last that it was given can be abandoned.
- A check that gets no reply doesn't fail, since the network may be at fault. After a timeout or a
  hang-up, an analyzer that was in service needs only one pass.
- Each connection of an analyzer begins with a check. A second connection with the same name takes
  over from the first.
- After a failed check, an analyzer rests until `--recheck` has passed or it dials in again. After a
  pass that doesn't yet complete its recovery, the next check comes at once.
- Readings from failed checks stay on the chart, and count toward later runs and trends.
- `unable` in reply to the reference is a failed check. So is a bad line, which also ends the
  connection.
- A reading exactly on a limit passes. One that equals the certified amount ends a run, and one that
  equals the reading before ends a trend.
- There's no range rule, so an analyzer that swings between 2.9 sd high and 2.9 sd low passes every
  check. With four components, a sound analyzer fails about 3 checks in 100 by chance.
- A restart forgets everything, including the charts. Every analyzer then has to pass three checks,
  but one that had failed for a small steady bias is back in service, and its answers are released,
  until the run builds up again.
- Operators don't sign in, so anyone on the network can fill the lab's 10,000 places, or hold so many
  connections open that analyzers are told `bye full`.
- A sample may have the reference's name. The analyzer can't tell it from a check, so the operator
  gets a reading of the reference, and that reading isn't judged.
- A line may be 4096 bytes. A client has 60 seconds to send its first line or finish a later one,
  and is dropped if it reads nothing for that long while the relay is trying to write.
- Tickets count up across all callers, so an operator can tell how many requests others have made.
  They start again from 1 after a restart.
