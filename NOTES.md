# Notes

## Open questions about the spec
None.

## Rules that must always hold
1. I never get an answer as final unless its analyzer passed a check before it and a check after it.
2. A failed check recalls exactly the answers that its analyzer gave since its last good check.
3. A failed analyzer gets only reference samples until it recovers, even if it dials in again.
4. A check never passes with a large error, a run or a trend in any component.
5. If my answer is recalled, my sample is measured again while I wait. It goes back to the analyzer
   that it was last recalled from only when that has recovered and no other is in service.
6. Until I give it up, my request is open, or has ended in exactly one `final` or `abandoned`, after
   which I get no more notices of it. It's abandoned just when README.md's rule says so. A final
   answer is the one that was measured for my sample, and nobody else gets it.
7. Another sample that hangs, disconnects or spoils every analyzer doesn't keep mine from its
   answer, even in a lab with one analyzer.
8. Once I've signed in and been told `queued`, my request is kept until I drop it, through any
   hang-up and, with `--data`, any restart. It has one ending at most, which never changes.
9. Nobody else can see or drop my requests.
10. With `--data` and the same reference, a restart clears nothing from an analyzer's record. No
    answer is ever final on checks from opposite sides of a restart.
11. With `--data`, a change is saved before any operator or analyzer is told of it. The relay never
    starts afresh over damaged data, and its folder holds no token.
12. Once my urgent sample is queued, no routine sample is handed out before mine has been, unless I
    drop it.
13. An analyzer that has answered an urgent sample is given no other sample before its next check.
14. A real sample's job carries the ticket of the request that gets its answer, and a check's job
    carries none.
15. With `--data`, no reordering of the reference's components changes whether an analyzer's check
    passes, or how many passes it needs.
16. My request never ends as `unable` while another analyzer is in service, unless it has already
    been recalled for that reason.

## Other rules
- Routine samples go first come, first served. One that comes back, by a recall or a disconnection,
  keeps its place the first time. After that it goes behind those that were waiting when it was last
  handed out.
- An urgent sample that comes back is still urgent, and still ahead of later urgent ones, except at
  the analyzers where tries have counted against it, once three have. That exception keeps rule 7,
  since two urgent samples that hang both of two analyzers can be tried for ever.
- While an urgent sample waits for another analyzer under rule 5, the one that it was recalled from
  goes on with other samples, even routine ones.
- If a sample has come back twice, an analyzer's held answers get their closing check before it's
  given that sample, even an urgent one.
- Nothing but the usual quotas limits urgent samples, so routine ones wait as long as those keep
  coming.
- A sample needn't wait for an analyzer that hasn't tried it, and goes to whichever is free. So two
  samples that hang both of two analyzers can be tried for ever, each kept for the analyzer that's
  busy with the other. Other samples are still answered.
- A routine sample that has come back twice begins a batch, but doesn't have it to itself. So a good
  one is recalled for as long as a fresh bad one follows it each time, and no try counts against a
  bad one while good ones follow it.
- When no sample is waiting for an analyzer, its closing check comes at once, even if the batch isn't
  full. One check closes a batch and opens the next.
- If a check fails, an `unable` in its batch is recalled with the check's reason like the other
  answers, and can still be recalled as `unable` later.
- Operators never see a held or recalled reading.
- A caller who hasn't signed in gives up their open requests by hanging up or sending a bad line.
  Closing the sending side is hanging up, so `echo measure meal | nc -N …` gets `queued` and nothing
  more.
- A notice that was on its way when its request was dropped comes before `dropped`.
- An operator and an analyzer may have the same name. The relay won't start if they share a token.
- The open requests of a name that has left the tokens are still measured, and count toward the
  lab's 10,000 for every caller.
- If an analyzer disconnects or is dropped, its held answers are discarded. Those samples and the one
  in progress go back in line, with no `recalled` notice, and that analyzer may get them again.
  Only the last that it was given can be abandoned.
- A check that gets no reply doesn't fail, since the network may be at fault. After a timeout or a
  hang-up, an analyzer that was in service needs only one pass.
- Each connection of an analyzer begins with a check. A second connection with the same name takes
  over from the first.
- After a failed check, an analyzer rests until `--recheck` has passed or it dials in again. After a
  pass that doesn't yet complete its recovery, the next check comes at once.
- Readings from failed checks stay on the chart, and count toward later runs and trends.
- `unable` in reply to the reference is a failed check. So is a bad line, which also ends the
  connection.
- A reading exactly on a limit passes. One that equals the certified amount ends a run, and one that
  equals the reading before ends a trend.
- There's no range rule, so an analyzer that swings between 2.9 sd high and 2.9 sd low passes every
  check. With four components, a sound analyzer fails about 3 checks in 100 by chance.
- Without `--data`, a restart forgets everything, including the charts. Every analyzer then has to
  pass three checks, but one that had failed for a small steady bias is back in service, and its
  answers are released, until the run builds up again.
- A try that a stop or a kill cuts short doesn't count against its sample, but it's still a try when
  it comes to the sample's place in line.
- A change is saved first, so a kill may leave a request kept that was never `queued`, or gone that
  was never `dropped`. The list at the next sign-in says which.
- Going back to an earlier reference doesn't bring its charts back. A start that fails on a port
  that's in use changes nothing, and doesn't log `reference changed`.
- If the folder can't be written while the relay runs, as on a full disk, it exits with code 1 then.
- Callers needn't sign in, so anyone on the network can fill the lab for others who haven't, put
  10,000 samples ahead of an operator's routine one, or hold so many connections open that analyzers
  and operators are told `bye full`.
- Up to 20,000 requests may be open, if callers who haven't signed in fill the lab before operators
  do.
- A line may be 4096 bytes. A client has 60 seconds to send its first line or finish a later one,
  and is dropped if it reads nothing for that long while the relay is trying to write.
- Tickets count up across all callers, so an operator can tell how many requests others have made.
  Without `--data`, they start again from 1 after a restart.
