# Reviews

## 2027-01-07, at a30b276: no bug found

I read all of the program's code, and tried the built relay over real sockets:
- **Rules:** the edge of each check rule, with a kill between readings. Odd labels, amounts,
  references, tokens and options. A repeated reply, a failing reply just before a hang-up, another's
  ticket, the wrong kind of token, and two minutes of silence.
- **Many at once:** 575 stops and kills in busy labs of 1 to 3 analyzers, with urgent and routine
  samples, drops, guests, hangs and failed checks. No kept request was lost, no ticket or ending
  changed, and each final was its own sample's reading, between two good checks.
- **The folder:** the log cut or spoiled at every byte, and each file removed or emptied. A folder
  that's moved or removed while in use, reached through a link, or can't grow. One that the relay
  from before urgent samples saved.
- **Size:** 10,000 urgent samples with `--data`, and 40 components with the longest names, took 11 s.
  With 20,000 such finals kept, a restart took 0.4 s and 170 MB.

### For the owner to decide
README.md or NOTES.md allows each of these. I saw each one, and each could hurt a user.

1. **A log that loses its end after a kill takes confirmed work with it.** I killed the relay and
   cut off its last two changes. A request that had been `queued` was gone, its ticket went to
   another operator, and an analyzer that had failed got a sample after one pass. A cut can lose all
   since the log's last rewrite, and one between two changes isn't even logged. After a clean stop,
   such a cut is refused. Is that acceptable, as when a running relay's folder is copied for backup?
2. **A stranger can keep an urgent sample out.** Ten connections that hadn't signed in sent 1000
   `measure` each, and kiln-1's `urgent upset` got `busy upset`. Strangers who held all the
   connections got an analyzer `bye full`. Should some room be kept for those who have a token?
3. **An urgent sample takes the blame for bad ones before it,** since it's always last in its batch.
   Two analyzers each had a routine sample that spoils the next check. A good urgent sample followed
   each in turn, so two tries counted against it, and one hang-up then got it `abandoned`. Three
   hang-ups by a lab's only analyzer do the same. Should a try that it shares count against it?
4. **An urgent sample that comes back can wait behind routine ones.** Recalled from xrf-1, it waited
   for xrf-2, which was silent and may be for 10 minutes, while xrf-1 recovered and answered three
   routine samples. After three hang-ups by xrf-1 it was kept for xrf-2, which then left, and it was
   measured after all 20 routine samples in line. That last case is NOTES.md's open question.
5. **Two samples that hang both analyzers may never end.** After 200 tries their caller had been told
   nothing of them, and each try can cost an analyzer 10 minutes. A good sample was still answered.
6. **Some poor analyzers stay in service.** One that swung between 2.9 sd high and 2.9 sd low passed
   20 checks in a row. Without `--data`, one that had failed for reading 0.9 sd high had six more
   answers released after a restart.

## 2027-01-07, at fadd772: no bug found

I read all of the program's code again, and tried the built relay where the review above hadn't:
- **Real timers:** the default 5 and 10 minutes, a job of 9 minutes, a slow job after a long idle,
  lines that arrive in pieces over minutes, very long intervals, and a relay that's frozen for 70 s.
- **A failing disk:** 657 runs, each with a kill, an I/O error or a full disk injected at a given
  write, sync, truncation or rename, in a start, a run or a stop. The folder always opened again,
  with every `queued` request and ending, and a failed analyzer was still failed. I also tried syncs
  of 30 ms to 35 s, a stop during one, and each file put back from an older copy of the folder.
- **Signals and input:** SIGINT and SIGHUP during a sample's third try, labels that look like HTTP,
  a burst that ends in a bad or overlong line, and a reference that's a link or standard input.
- **Load:** 60,000 of the longest finals on one connection, and 100,000 guests in turn, with no
  growth in memory or in the folder. 100 analyzers cleared a full lab in 2 s. A flood from strangers,
  a caller who never reads, and a log that nobody reads held up no one else.

### For the owner to decide
README.md or NOTES.md allows each of these, and none is in the list above. I saw each one.

1. **Two samples with the same label look the same to an analyzer.** kiln-1, kiln-2 and a stranger
   each asked for `meal`. xrf-1 got three jobs that said only `meal`, and kiln-2's came first, since
   it was urgent. Nothing tells it which cup to measure, so one kiln can get another's reading as
   final, and a stranger who guesses a label gets a reading of that sample. Likewise `measure
   ref-cement` got a final that was 4 sd off the reference, and no check failed. Should a job name
   its ticket or its caller, or a label that's in use be refused?
2. **A jammed analyzer can end the whole line as `unable`.** xrf-1 passed its checks, but replied
   `unable` at once to every real sample. In under a second, 200 requests had that as their final,
   an urgent one first, while a sound xrf-2 was in service and busy. The log said nothing of it.
   Should `unable` get a try on another analyzer, or many in a row take one out of service?
3. **A faulty analyzer can get the whole line abandoned.** xrf-2 was resting after one failed check.
   xrf-1 passed its checks, garbled its reply to every real sample, and dialed in again each time.
   All 200 good samples were `abandoned` within a second, long before xrf-2's next check. Connections
   that kept taking over with one token, as two machines that share it would, did the same to 20.
   Should the relay stop giving up when one analyzer loses sample after sample?
4. **Reordering the reference's file clears every chart, and nothing is logged.** xrf-1 had failed
   for reading 0.9 sd high. After a restart with `--data` and the same components in reverse order,
   it was back in service, and 30 more of its answers were released. Should the order matter, and
   should a start that clears the charts say so?
