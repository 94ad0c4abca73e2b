# Notes

## Open questions about the spec
None.

## Rules that must always hold
1. I never get an answer as final unless its analyzer passed a check before it and a check after it,
   with no disconnection or restart in between.
2. A failed check recalls exactly the answers that its analyzer gave since its last good check.
3. A failed analyzer gets only reference samples until it recovers, even if it dials in again.
4. A check never passes with a large error, a run or a trend in any component.
5. If my answer is recalled, my sample is measured again while I wait. It goes back to the analyzer
   that it was last recalled from only when that has recovered and no other is in service.
6. Until I give it up, my request is open, or has ended in exactly one `final` or `abandoned`, which
   never changes and is my last notice of it. It's abandoned just when README.md's rule says so. If
   I've signed in and been told `queued`, only my `drop` gives it up, so it's kept through any
   hang-up and, with `--data`, any restart.
7. Another sample that hangs, disconnects or spoils every analyzer doesn't keep mine from its
   answer, even if it's urgent or the lab has one analyzer.
8. My final answer is the one that was measured for my sample. A real sample's job carries the
   ticket of the request that gets its answer, and a check's job carries none.
9. Nobody else can see or drop my requests, or get my answers. No operator ever sees a held or
   recalled reading.
10. With `--data` and the same reference, in any order of its components, a restart clears nothing
    from an analyzer's record. So it doesn't change whether a check passes, or how many passes the
    analyzer needs to recover.
11. With `--data`, a change is saved before any operator or analyzer is told of it. The relay never
    starts afresh over damaged data, and its folder holds no token.
12. Once my urgent sample is queued, no routine sample is handed out before mine has been, unless I
    drop it. An analyzer that has answered it is given no other sample before its next check.
13. My request never ends as `unable` while another analyzer is in service, unless it has already
    been recalled for that reason.

## Other rules
**Samples**
- A routine sample that comes back for a second or later time goes behind just those that were
  waiting when it was last handed out.
- A sample needn't wait for an analyzer that hasn't tried it, and goes to whichever is free.
- If a check fails, an `unable` in its batch is recalled with the check's reason like the other
  answers, and can still be recalled as `unable` later.
- If an analyzer disconnects or is dropped, its held answers are discarded. Those samples and the
  one in progress go back in line, with no `recalled` notice, and that analyzer may get them again.

**Checks**
- Each connection of an analyzer begins with a check. A second connection with the same name takes
  over from the first.
- When no sample is waiting for an analyzer, its closing check comes at once, even if the batch
  isn't full. One check closes a batch and opens the next.
- After a failed check, an analyzer rests until `--recheck` has passed or it dials in again. After a
  pass that doesn't yet complete its recovery, the next check comes at once.
- After a timeout or a hang-up, even during a check, an analyzer that was in service needs only one
  pass, since the network may have been at fault.
- Readings from failed checks stay on the chart, and count toward later runs and trends.
- A reading that equals the certified amount ends a run, and one that equals the reading before ends
  a trend.

**Connections**
- A line may be 4096 bytes before its newline. A client has 60 seconds to send its first line or
  finish a later one, and is dropped if it reads nothing for that long while the relay is trying to
  write.
- A bad line ends the connection, so a caller who hasn't signed in loses their open requests by it.
- A notice that was on its way when its request was dropped comes before `dropped`.
- An operator and an analyzer may have the same name. The relay won't start if they share a token.

**Restarts**
- A try that a stop or a kill cuts short is still a try when it comes to the sample's place in line.
- A kill may leave a request kept that was never `queued`, or gone that was never `dropped`. The
  list at the next sign-in says which.
- The open requests of a name that has left the tokens are still measured, and count toward the
  lab's 10,000 for every caller.
- References are compared by value, so writing `64.20` for `64.2` changes nothing. Going back to an
  earlier reference doesn't bring its charts back.
- A start that fails on a port that's in use changes nothing, and doesn't log `reference changed`.
