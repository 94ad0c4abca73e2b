# Reviews

## 2027-01-07, at a30b276: no bug found

I read all of the program's code, and tried the built relay over real sockets:
- **Rules:** the edge of each check rule, with a kill between readings. Odd labels, amounts,
  references, tokens and options. A repeated reply, a failing reply just before a hang-up, another's
  ticket, the wrong kind of token, and two minutes of silence.
- **Many at once:** 575 stops and kills in busy labs of 1 to 3 analyzers, with urgent and routine
  samples, drops, guests, hangs and failed checks. No kept request was lost, no ticket or ending
  changed, and each final was its own sample's reading, between two good checks.
- **The folder:** the log cut or spoiled at every byte, and each file removed or emptied. A folder
  that's moved or removed while in use, reached through a link, or can't grow. One that the relay
  from before urgent samples saved.
- **Size:** 10,000 urgent samples with `--data`, and 40 components with the longest names, took 11 s.
  With 20,000 such finals kept, a restart took 0.4 s and 170 MB.

### For the owner to decide
README.md or NOTES.md allows each of these. I saw each one, and each could hurt a user.

1. **A log that loses its end after a kill takes confirmed work with it.** I killed the relay and
   cut off its last two changes. A request that had been `queued` was gone, its ticket went to
   another operator, and an analyzer that had failed got a sample after one pass. A cut can lose all
   since the log's last rewrite, and one between two changes isn't even logged. After a clean stop,
   such a cut is refused. Is that acceptable, as when a running relay's folder is copied for backup?
2. **A stranger can keep an urgent sample out.** Ten connections that hadn't signed in sent 1000
   `measure` each, and kiln-1's `urgent upset` got `busy upset`. Strangers who held all the
   connections got an analyzer `bye full`. Should some room be kept for those who have a token?
3. **An urgent sample takes the blame for bad ones before it,** since it's always last in its batch.
   Two analyzers each had a routine sample that spoils the next check. A good urgent sample followed
   each in turn, so two tries counted against it, and one hang-up then got it `abandoned`. Three
   hang-ups by a lab's only analyzer do the same. Should a try that it shares count against it?
4. **An urgent sample that comes back can wait behind routine ones.** Recalled from xrf-1, it waited
   for xrf-2, which was silent and may be for 10 minutes, while xrf-1 recovered and answered three
   routine samples. After three hang-ups by xrf-1 it was kept for xrf-2, which then left, and it was
   measured after all 20 routine samples in line. That last case is NOTES.md's open question.
5. **Two samples that hang both analyzers may never end.** After 200 tries their caller had been told
   nothing of them, and each try can cost an analyzer 10 minutes. A good sample was still answered.
6. **Some poor analyzers stay in service.** One that swung between 2.9 sd high and 2.9 sd low passed
   20 checks in a row. Without `--data`, one that had failed for reading 0.9 sd high had six more
   answers released after a restart.
