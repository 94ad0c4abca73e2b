# Answers Between Good Checks

A cement plant's lab has several analyzers, and their readings slowly drift. This relay keeps a
drifting analyzer's answers from reaching the kiln operators who rely on them.

Operators and analyzers both connect to it over TCP. It passes the operators' samples to the
analyzers, and every so often it slips in a *check*, in which the analyzer measures a reference
sample of known composition. It holds each answer until the checks on both sides of it have passed,
and then sends it to the operator as `final`. If a check fails, the answers since the last good one
are doubtful, so they're recalled, and their samples are measured again while the operators wait.

## A first run
You'll play both an operator and an analyzer. You need `stet`, `nc` (netcat) and three terminals.

**1. In the first terminal,** go to this folder, build the relay and start it:

```sh
stet build
export ANALYZER_TOKENS=xrf-1:change-this-token-1,xrf-2:change-this-token-2
export OPERATOR_TOKENS=kiln-1:change-this-token-3,kiln-2:change-this-token-4
tmp/main --listen 127.0.0.1:7400 --reference reference.json
```

It prints `listening on 127.0.0.1:7400`. Leave it running.

**2. In the second terminal,** be the operator. Run `nc 127.0.0.1 7400`, and within a minute type
this line, which asks for a sample labeled `meal` to be measured:

```text
measure meal
```

The relay replies `queued 1 meal`, where 1 is the request's *ticket*. Leave `nc` running, since
hanging up would give up the request.

**3. In the third terminal,** be the analyzer. Run `nc 127.0.0.1 7400` here too. Type each line that
follows a `>`, without the `>`, and begin within a minute. The other lines are the relay's.

```text
> analyzer change-this-token-1
welcome xrf-1 CaO SiO2 Al2O3 Fe2O3
measure 1 ref-cement
> result 1 CaO=64.25 SiO2=20.58 Al2O3=5.1 Fe2O3=3.06
measure 2 ref-cement
> result 2 CaO=64.14 SiO2=20.63 Al2O3=5.12 Fe2O3=3.04
measure 3 ref-cement
> result 3 CaO=64.21 SiO2=20.6 Al2O3=5.08 Fe2O3=3.05
measure 4 meal 1
> result 4 CaO=43.1 SiO2=13.9 Al2O3=3.4 Fe2O3=2.1
measure 5 ref-cement
> result 5 CaO=64.18 SiO2=20.55 Al2O3=5.11 Fe2O3=3.07
```

Jobs 1 to 3 are the checks that a new analyzer has to pass. Job 4 is the operator's sample, and job
5 is the check after it.

**4. Look at the second terminal.** Now that the last check has passed, the answer is there:

```text
final 1 meal xrf-1 CaO=43.1 SiO2=13.9 Al2O3=3.4 Fe2O3=2.1
```

Press Ctrl-C in each terminal to stop. To see a recall, start again, and give `CaO=64.6` in result
5.

## What you can rely on
Some of the relay's rules are *proved*, which means that the compiler has shown that they hold for
any number of operators and analyzers, acting in any order. These are the main ones:
- An answer becomes final only if its analyzer passed a check before it and a check after it.
- A failed check recalls exactly the answers that the analyzer has given since its last good check,
  unless a lost connection had already put their samples back in line.
- No check passes with a large error, a run or a trend in any component.
- A new or failed analyzer gets no real sample until it has passed three checks in a row.
- While the relay runs, no request is lost. Until its caller gives it up, it's waiting, is with an
  analyzer, or has ended just once. Its answer is addressed to that caller and nobody else.
- A new urgent sample is handed out before any routine one.

The proofs are about the relay's decisions. The rest is *only tested*, which means that it worked in
every case that was tried, including simulated crashes and a full lab on real connections:
- Each line is written correctly and goes out on the right connection.
- With `--data`, what anyone was told outlasts a stop, a kill or a power cut.
- A sample that upsets every analyzer doesn't keep the others from their answers.
- The tokens, options and timers work as this page says.

Nothing proves that a request ever ends, and "Known limits" has some cases in which it may not. The
last section, "The proofs in detail", has the fine points.

## Settings
For real work, choose your own tokens, and add `--data data` so that the work outlasts a restart.

`ANALYZER_TOKENS` gives each analyzer a name and a secret. `OPERATOR_TOKENS` is optional, and does
the same for operators who sign in. reference.json is an example of the reference sample's file. It
lists up to 40 components, each with its certified amount and the standard deviation (`sd`) of a
sound analyzer's readings.

| Option | Default | Meaning |
|-|-|-|
| `--listen` | required | The address and port where operators and analyzers connect |
| `--reference` | required | The reference sample's file |
| `--data` | none | A folder, created if need be, where the relay saves its work. Without it, nothing is saved |
| `--batch` | 5 | The most answers between two checks, up to 1000 |
| `--recheck` | 5m | How long after one check the next is due, even on an idle or failed analyzer |
| `--analysis-timeout` | 10m | How long an analyzer may take over one job before it's dropped |

Failed checks, recoveries, abandoned samples and those recalled as `unable` are logged to standard
error.

## The protocol
Both sides send lines of text to the same port, as in the first run. An analyzer begins with
`analyzer TOKEN`, and then answers one job at a time. An operator sends `measure LABEL` for each
sample, and keeps the connection open for the answers.

A real sample's job is `measure JOB LABEL TICKET`, so mark each cup with its ticket. A check's job
has no ticket. Two requests may have the same label, and a sample may have the reference's name.

A label is 1 to 64 printable ASCII characters, with no space or `=`. A result gives each of the
reference's components once, within ±1,000,000 and to at most six places. An analyzer that can't get
a reading replies `unable JOB`.

| An operator may be sent | Meaning |
|-|-|
| `queued TICKET LABEL` | The sample is in line. Any number of them, up to the quota, may be open at once |
| `busy LABEL` | It was refused, since the caller's 1000 places are taken, or 10,000 requests are open in the lab. For an operator who has signed in, only such operators' requests count toward those |
| `recalled TICKET LABEL ANALYZER REASON` | Its answer was doubtful, and the sample is back in line unless `abandoned` follows. REASON is a fault and a component, as in `run CaO`, or `no-reading`, or `unable` |
| `final TICKET LABEL ANALYZER CaO=…` | The answer, which lies between two good checks |
| `final TICKET LABEL ANALYZER unable` | An analyzer that passed both checks couldn't measure it, and either no other was in service or it had already been recalled as `unable` |
| `abandoned TICKET LABEL` | The relay has given up on the sample, so prepare a fresh one |

Before the relay closes a connection it says `bye` and why: `bad-line`, `bad-token`, `try-later`,
`replaced`, `timeout`, `full` or `stopping`. A client that closes its sending side is taken to have
hung up, and gets the replies to what it has sent but no goodbye.

## Signing in
A caller who hasn't signed in has only `measure`, and gives up their requests by hanging up. The
code calls such a caller a *guest*. An operator who begins with `operator TOKEN` has requests that
belong to their name, and carry on however the connection ends. Here kiln-1 finds two of theirs:

```text
> operator change-this-token-3
welcome kiln-1 2
final 1 meal xrf-1 CaO=43.1 SiO2=13.9 Al2O3=3.4 Fe2O3=2.1
queued 2 dust
> drop 1
dropped 1 meal
> drop 1
unknown 1
```

- Each request is *kept*, even after its ending, until it's dropped. Open or ended, it takes one of
  the name's 1000 places.
- `welcome NAME COUNT` is followed by a line for each kept request, in ticket order: `queued` if
  it's open, or else its ending, word for word. Then come notices of just what happens later.
- `drop TICKET` gives up the request if it's open, and nothing more is said of it. The reply is
  `unknown` if the ticket isn't kept for that name. TICKET is 1 to 18 digits with no leading zero.
- A second sign-in takes over, and the first connection gets `bye replaced`.

## Urgent samples
An operator who has signed in may send `urgent LABEL`. It's like `measure LABEL`, with the same
replies, places, notices, list and `drop`, and an analyzer isn't told which samples are urgent.
There are two differences:
- It goes ahead of the routine samples in line, whoever asked for them. Urgent ones go in the order
  that they were asked for. It doesn't interrupt a job, and a check that's due, or a full batch's
  check, still comes first.
- Once an analyzer has answered it, even with `unable`, that analyzer's next job is the closing
  check, which settles all of its held answers. That's so even if the request has been dropped.

An urgent sample that comes back is still urgent, and the rules for samples that come back apply to
it. If it's still in line after three tries have counted against it, it waits its turn like a
routine one at the analyzers that those were on, so that it can't keep them from all other work.

## Restarting
With `--data`, a change is synced to disk before any operator or analyzer is told of it. After a
stop, a kill or a power cut:
- Every kept request is back, with its ending, or else whether it's urgent, its place in line, its
  tries, what has counted against it, where it was last recalled from and whether it has been
  recalled as `unable`. Other callers' requests are gone.
- Tickets go on from the last one given.
- Each analyzer keeps its count of passes and its *chart*, which is its readings of the reference.
  It's as if its connection had ended, except that nothing counts against any sample.
- The reference's components may be reordered, and each keeps its own readings. New lines, and the
  choice of which fault to report, follow the new order.
- If the reference differs from the folder's in any other way, every analyzer starts as new, and
  that start logs `reference changed`. Either way, requests are kept, and endings stay word for
  word.
- A name that has left the tokens keeps its chart or its requests.

The relay says why and exits with code 1 if the folder is another running relay's, is damaged, or
can't be read or written. It also does so later, if a change can't be written, as on a full disk.

A folder from an earlier relay still works, and if that had no urgent requests, its requests are
routine.

The folder holds no token. Its log is rewritten at each start, and whenever it has grown by 64 KB or
has doubled, whichever is more.

## What fails a check
These are the Westgard rules, without the range rule. They apply to each component of one analyzer's
reference readings, up to and including the latest. Errors are measured from the certified amount.

| Fault | Rule |
|-|-|
| `large-error` | The reading is off by more than 3 sd |
| `run` | On the same side, the last 2 are off by more than 2 sd, the last 4 by more than 1 sd, or the last 10 at all |
| `trend` | The last 7 rise, or fall, at every step |

If there are several faults, the one that's reported is in the reference's first such component, and
is the first in this table.

A check also fails, with `no-reading`, if the reply is `unable` or isn't a valid result.

A new or failed analyzer gets only the reference until it has passed three checks in a row.

## Samples that come back
An analyzer is *in service* if it's connected and its last three checks passed, the latest on this
connection. It may be busy or idle.

Routine samples go first come, first served. One that comes back keeps its place in line the first
time, and after that it goes to the back. Once any sample has come back twice, even an urgent one,
an analyzer's held answers get their closing check before it's given that sample.

A recalled sample waits for another analyzer, as long as one is in service. It goes back to the
analyzer that it was last recalled from only when that one is in service and no other is.

When a passing check would make an `unable` final while another analyzer is in service, the sample
is recalled instead, with the reason `unable`. That happens once at most to a request, and that try
doesn't count against it. In all else it's like any recalled sample. The batch's other answers are
final as usual, and the notices come in the batch's order.

Nobody can know whether a sample or its analyzer is to blame when it comes back, so the relay has
one rule for giving up:
- A try *counts against* a sample when the sample comes back, and it was the last real sample that
  its analyzer had been given. It may come back by a failed check, or by that connection ending for
  any reason but the relay's own stop or kill. Nothing counts against the others that come back with
  it.
- When a third or later try counts against a sample, the relay gives up on it. The exception is that
  it stays in line if, at that moment, an analyzer is in service on which no try has counted against
  it. This is decided only when a try is counted.
- Its caller is sent `abandoned`, after the usual `recalled` if the try ended in a recall. That ends
  the request, as a `final` does. Asking again for the same label is a new request, with nothing
  against it.

## Known limits
**Strangers**
- Nothing is encrypted, and callers needn't sign in, so keep the relay on the plant's own network.
  Anyone there can fill the lab for others who haven't signed in, put 10,000 samples ahead of an
  operator's routine one, or hold so many connections open that analyzers and operators are told
  `bye full`.
- Up to 20,000 requests may be open, if callers who haven't signed in fill the lab before operators
  do.
- Tickets count up across all callers, so an operator can tell how many requests others have made.

**Poor analyzers**
- There's no range rule, so an analyzer that swings between 2.9 sd high and 2.9 sd low passes every
  check. On the other hand, with four components, a sound analyzer fails about 3 checks in 100 by
  chance.
- A jammed analyzer that's the only one in service ends every sample that it's given as `unable`.
- A good sample can be abandoned, if its analyzers fail or drop out three times and no other is in
  service. So one faulty analyzer can get the whole line abandoned while no other is in service, and
  so can two machines that share a token and keep taking over from each other.

**Bad samples**
- The last sample in a batch takes the blame for a bad one before it, so up to two of the tries that
  count against a good sample may be another's fault. An urgent sample is always the last.
- A routine sample that has come back twice begins a batch, but doesn't have it to itself. So a good
  one is recalled for as long as a fresh bad one follows it each time, and a bad one is tried again
  for as long as others follow it and take the blame.
- Two samples that hang both of two analyzers can be tried for ever, each kept for the analyzer
  that's busy with the other. Their callers are told nothing, but other samples are still answered.

**Urgent samples**
- Nothing but the usual quotas limits urgent samples, so routine ones wait as long as those keep
  coming.
- While a recalled urgent sample waits for another analyzer, the one that it was recalled from goes
  on with other samples, even routine ones. After three tries against it, it may wait behind them
  all.

**Restarts**
- Without `--data`, a restart forgets everything. Tickets start again from 1, so a cup that's left
  from an earlier run can have the same ticket as a new one. Every analyzer has to pass three
  checks, but one that had failed for a small steady bias is then back in service, and its answers
  are released, until the run builds up again.
- One kind of damage to the folder can't be told from a write that a crash cut short. If the log's
  last changes are spoiled or cut off after a kill, the relay starts without them. A copy of a
  running relay's folder may be cut off like that, so stop the relay before you copy its folder.
- Once this relay has saved any request in a folder, an earlier relay may refuse that folder.
- The disk space of dropped requests comes back only when the log is next rewritten.

## The code
| In src/ | Job |
|-|-|
| chart | Judges reference readings |
| analyzer | Chooses one analyzer's next job, and holds its answers until a check vouches for them or recalls them |
| request, notice | Define a request with its rules for turns and tries, and what its caller is told |
| desk | Holds the callers and their requests, and claims what's always true of them |
| desk/callers, desk/open, desk/quotas, desk/kept | Keep track of callers, and take, keep and drop their requests |
| desk/line, desk/settling, desk/setbacks | Hand samples out, settle a batch that has passed, take samples back and give up |
| desk/saving | Restores the desk, and notes what has to be saved |
| desk/changes, desk/history | Define the terms that claims about the desk use |
| lab | Is the shared state, which passes samples between the desk and the analyzers |
| saved, journal | Define what outlasts a restart, and keep its log in the data folder |
| analyzer_session, operator_session, talk | Serve the connections |
| protocol, reference, sample | Read and write every line, and define the values in them |
| main, setup | Start up |

| Tests | Job |
|-|-|
| src/main.tests, src/scenes/ | Run the real relay on a simulated network, disk and clock, with a file for each subject. main.tests starts it, bench.tests plays an analyzer, and helpers.tests has the other shared steps |
| src/lab_model.tests, src/chart_model.tests | Model the rules slowly and plainly, to compare the code with |
| src/bad_samples.tests | Runs labs in which some samples upset every analyzer |
| The other .tests files in src/ | Test the module of the same name. fixtures.tests has what they share |
| test/run.stet | Runs the built relay on real sockets, at its largest sizes |

To check a change, run `stet prove --thorough` and then `stet test --thorough --scripts`. NOTES.md
has the rules that must always hold, and the finer ones that this page leaves out.

## The proofs in detail
The proofs cover any number of operators and analyzers, and any order of requests, jobs, replies,
sign-ins, drops and disconnections.

**Proved of checks**
- A check passes exactly when it has a reading and no component breaks a rule in "What fails a
  check". So nothing more than 3 sd off ever passes. The rules go by the analyzer's chart: its
  reference readings in this run, and any that were read back from the data folder.
- A failed check names the first component at fault and the first rule that it breaks, and says
  `no-reading` just when there was none.
- At most `--batch` answers lie between two checks, and a check that's due comes before the next
  sample. Working out when one is due is only tested.

**Proved of analyzers**
- An analyzer is given a real sample only if its last three checks passed, and the latest was on
  this connection. A check that got no reply doesn't count either way.
- Only its own replies change its chart and its count of passes, so it keeps both when it dials in
  again. A connection that has been replaced can't change anything.
- A reply is accepted only if it has the job's number, and each amount is put down to the component
  whose name it follows.

**Proved of answers**
- An answer becomes final only at a passing check, and only if the same analyzer's check before it
  passed too, with no disconnection in between. A passing check settles all the answers since the
  one before, in order. Each becomes final as it was measured for its sample, or is recalled as
  `unable`.
- A request never ends as `unable` while another analyzer is in service, unless it has already been
  recalled for that reason. It's recalled so just when "Samples that come back" says, once at most,
  and nothing counts against it. Logging that, and remembering it on disk, are only tested.
- A failed check recalls exactly the answers since the last good one, apart from any that a
  disconnection had already put back in line. Each of those gives the check's reason.
- A recalled sample is handed to the analyzer that it was last recalled from only when that one is
  in service and no other is.
- A free analyzer that's in service is given the first sample in line that may go to it. A check
  comes first only if one is due, the batch is full, an urgent answer is held, or that sample has
  come back twice and any answer is held.
- A new routine sample joins the back of the line. One that comes back keeps its place only the
  first time. That new requests, sign-ins and hang-ups don't reorder the line is only tested.
- Until its caller gives it up, a sample is waiting in line, is with exactly one connected analyzer,
  or has ended in exactly one `final` or `abandoned`, which is its last notice.
- A caller gets notices only of their own samples.
- Tries count against a sample, and it's abandoned, just as "Samples that come back" says. That the
  relay's own stop doesn't count is only tested.
- A sample is abandoned only after a try in which it was alone in its batch. But up to two earlier
  tries may have counted against it when a bad sample in the same batch was to blame.
- A request is refused only at a quota, and the requests of callers who haven't signed in never
  count toward an operator's. The count behind a caller's 1000 places is only tested.

**Proved of urgent samples**
- While an urgent sample waits for its first try, the only samples that are handed out are it and
  urgent ones that were asked for earlier.
- One that comes back still goes ahead of routine samples, with two exceptions. After a recall, it
  may have to wait for another analyzer. And once three tries have counted against it, it waits its
  turn at the analyzers that those were on.
- An analyzer that has answered an urgent sample is given no other before a check, and that check is
  its next job, even if the request has been dropped.
- While the relay runs, an urgent request stays urgent and a routine one stays routine. That
  `urgent` needs a sign-in is only tested.

**Proved of operators who sign in**
- While the relay runs, a request is kept for its name until that name drops it. It has one ending
  at most, which never changes.
- A sign-in's list has all of that name's kept requests and nobody else's, and no earlier notice
  follows it. The list's order is only tested.
- An operator can drop any of their own kept requests, and nobody else's. A drop changes no other
  request. The dropped one never returns while the relay runs, and no notice of it follows.
- A connection that has been replaced can't ask, drop or take a notice.

**Proved of restarts**
- Each new ticket, and each change to a kept request or to an analyzer's chart or count of passes,
  is marked for the next save. Writing those to disk and reading them back is only tested.
- The relay starts with just the requests and the last ticket that were read back. The same goes for
  analyzers' charts and counts of passes, and each component has its own readings, whatever their
  order. Any other change to the reference clears those. Logging it is only tested.
- A saved chart has the last ten readings of each component, and no rule depends on older ones.
- No analyzer starts in service or with an answer held, so no answer is final on checks from
  opposite sides of a restart.

**Where the proofs stop.** They cover the state that all connections share, and the reading of an
analyzer's reply. A notice is followed only until its caller's connection takes it to send. An
operator who's away misses notices, and finds only the endings in their next list.

The proofs don't say that a request ever ends, or that nothing panics. A panic in a change to the
shared state undoes that change and ends one connection. That a reply has a job to answer, and an
amount for each component on the chart, is checked at run time.

**These are only tested,** against a model of the rules, in simulated scenes and on real sockets:
- Each connection acts for its own caller or analyzer, wakes when there's something to send, and
  tells the lab when it ends.
- A sample that makes trouble for every analyzer doesn't keep the others from their answers, even if
  it's urgent or the lab has one analyzer. An endless stream of such samples can, and so can one of
  urgent samples.
- Once no more samples arrive, every request ends, in a lab with one analyzer or one bad sample.
- A reply to the reference that can't be read fails the check.
- Jobs and notices are written correctly, and operators' lines are read correctly. A sample's job
  has the ticket of the request that gets its answer, and a check's has none.
- What an operator is sent doesn't depend on another's labels or readings, or on a held or recalled
  reading.
- What anyone was told outlasts a stop, a kill, a power cut or a failing disk. A damaged folder is
  refused, except as "Known limits" says, and the folder's size follows what's kept.
- A request is still urgent after a restart, and folders from earlier relays still open.
- Tokens, options, timers and shutdown work as this page says.
