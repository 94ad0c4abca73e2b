# Answers Between Good Checks

A TCP relay between a cement lab's analyzers and its kiln operators. It passes operators' samples to
analyzers, slips in a reference sample of known composition, and holds each answer until the checks
on both sides of it have passed. If a check fails, the answers since the last good one are recalled,
and their samples go to another analyzer while the operators wait.

## Running it
Build it with `stet build`, and then:

```sh
export ANALYZER_TOKENS=xrf-1:change-this-token-1,xrf-2:change-this-token-2
tmp/main --listen 127.0.0.1:7400 --reference reference.json
```

`ANALYZER_TOKENS` gives each analyzer a name and a secret. reference.json is an example of the
reference sample's file. It lists up to 40 components, each with its certified amount and the
standard deviation (`sd`) of a sound analyzer's readings.

| Option | Default | Meaning |
|-|-|-|
| `--batch` | 5 | The most answers between two checks, up to 1000 |
| `--recheck` | 5m | How long after one check the next is due, even on an idle or failed analyzer |
| `--analysis-timeout` | 10m | How long an analyzer may take over one job before it's dropped |

Failed checks and recoveries are logged to standard error. Nothing is saved. Nothing is encrypted
either, and operators don't sign in, so keep the relay on the plant's own network.

## The protocol
Both sides send lines of text to the same port, so `nc 127.0.0.1 7400` can play either. Below, `>`
marks what the client sends. An operator asks, and keeps the connection open:

```text
> measure kiln-2/09:00
queued 1 kiln-2/09:00
final 1 kiln-2/09:00 xrf-1 CaO=43.1 SiO2=13.9 Al2O3=3.4 Fe2O3=2.1
```

Meanwhile an analyzer dials in, passes three checks, measures the sample and passes one more:

```text
> analyzer change-this-token-1
welcome xrf-1 CaO SiO2 Al2O3 Fe2O3
measure 1 ref-cement
> result 1 CaO=64.25 SiO2=20.58 Al2O3=5.1 Fe2O3=3.06
measure 2 ref-cement
> result 2 CaO=64.14 SiO2=20.63 Al2O3=5.12 Fe2O3=3.04
measure 3 ref-cement
> result 3 CaO=64.21 SiO2=20.6 Al2O3=5.08 Fe2O3=3.05
measure 4 kiln-2/09:00
> result 4 CaO=43.1 SiO2=13.9 Al2O3=3.4 Fe2O3=2.1
measure 5 ref-cement
> result 5 CaO=64.18 SiO2=20.55 Al2O3=5.11 Fe2O3=3.07
```

A label is 1 to 64 printable ASCII characters, with no space or `=`. A result gives each of the
reference's components once, within ±1,000,000 and to at most six places. An analyzer that can't get
a reading replies `unable JOB`.

| An operator may be sent | Meaning |
|-|-|
| `queued TICKET LABEL` | The sample is in line. Any number of them, up to the quota, may be open at once |
| `busy LABEL` | It was refused, since 1000 are open on this connection or 10,000 in the lab |
| `recalled TICKET LABEL ANALYZER REASON` | Its answer was doubtful, and another analyzer will measure it. REASON is a fault and a component, as in `run CaO`, or `no-reading` |
| `final TICKET LABEL ANALYZER CaO=…` | The answer, which lies between two good checks |
| `final TICKET LABEL ANALYZER unable` | An analyzer that passed both checks couldn't measure it |

Before the relay closes a connection it says `bye` and why: `bad-line`, `bad-token`, `try-later`,
`replaced`, `timeout`, `full` or `stopping`.

## What fails a check
These are the Westgard rules. They apply to each component of one analyzer's reference readings, up
to and including the latest. Errors are measured from the certified amount.

| Fault | Rule |
|-|-|
| `large-error` | The reading is off by more than 3 sd |
| `run` | On the same side, the last 2 are off by more than 2 sd, the last 4 by more than 1 sd, or the last 10 at all |
| `trend` | The last 7 rise, or fall, at every step |

If there are several faults, the one that's reported is in the first such component of the reference,
and is the first in this table. A new or failed analyzer gets only the reference until it has passed
three checks in a row.

## What's proved, and what's tested
Proved, for each analyzer and any order of jobs, replies and disconnections:
- A check passes exactly when it has a reading and no component breaks a rule above, going by all of
  that analyzer's reference readings. So nothing more than 3 sd off ever passes.
- An answer becomes final only at a passing check, and only if the check before it passed too, with
  no disconnection in between. A passing check releases all the answers since the one before.
- A failed check recalls exactly the answers since the last good one, apart from any that a
  disconnection had already put back in line.
- An analyzer is given a real sample only if its last three checks passed, and the latest was on
  this connection.

Only tested, against a model of the rules, in simulated scenes and on real sockets:
- Each reply is put down to the right analyzer and job, and an analyzer keeps its record when it
  dials in again.
- A recalled sample goes to another analyzer, no sample is lost, and each final answer reaches its
  own caller once.
- Reading and writing the lines, tokens, timers, quotas and shutdown.

## The code
| In src/ | Job |
|-|-|
| chart | Judges reference readings |
| analyzer | Chooses one analyzer's next job, and holds, releases or recalls its answers |
| desk | Keeps callers, their open requests and their notices |
| lab | The shared state, which passes samples between the desk and the analyzers |
| analyzer_session, operator_session, talk | Serve the connections |
| protocol, reference, sample | The lines, and the values in them |
| main, setup | Start up |
