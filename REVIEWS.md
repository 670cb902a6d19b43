# Reviews

## 2027-01-08, at 0fff195
I found one bug, of speed. I found no wrong rank, cutoff, board or coverage, and no panic.

### Bug: a long table of prizes takes minutes, where the run itself takes seconds
- **Input:** large summaries, which README.md suggests for tighter bounds, and a cutoff for every
  quarter of a percent.

      tmp/main --servers 4 --ranges 1000000 $(seq -f '--prize %g%%' 0.25 0.25 100)

- **Right answer:** the table within a few seconds. The run is within the limits and has no faults,
  and with just `--prize 1%` it takes 1.5 s. The rest is 399 more lookups in one finished summary.
- **What it did:** it took 196 s, about half a second for each prize. README.md doesn't warn of it.

It shows with fewer prizes, with scores, and with the default `--ranges` once faults split the
answers. Here `$P` is `$(seq -f '--prize %g%%' 100)`, one prize for each percent. All are on 4 cores.

| Options | Questions | Time | With one question |
|-|-|-:|-:|
| `--servers 4 --ranges 1000000` | `$P` | 51 s | 1.5 s |
| `--servers 4 --ranges 1000000 --players 20000000` | `$P` | 80 s | 3.5 s |
| `--servers 4 --ranges 1000000` | 999 scores | 26 s | 1.0 s |
| `--servers 512 --delay 2s` (399 answers) | `$P` | 48 s | 4.3 s |
| `--servers 1024 --loss 100 --tries 1` (1,024 answers) | the samples | 35 s | 2.3 s |

### For the owner to decide
README.md or NOTES.md names each of these, so I don't count them as bugs.
- **Should `--restore` have a limit?** `--servers 2048 --crash 0-1023 --loss 50 --score 250000`
  takes 15 s, and 266 s with `--restore`. Each of its 602 answers adds 1,024 backups.
- **Should a board warn that it may miss a winner?** With `--loss 20`, 22 of seeds 0 to 99 have an
  answer that leaves out a live server, and `--restore` doesn't bring those back. Only the "Leaves
  out" line shows it, and the exit code is 0.
- **Should a small prize with no `--leaders` get a hint to add it?** By default the top 1, 100 and
  1,000 all get 750,000 to 999,999, where the true cutoffs are 999,986, 962,357 and 804,658.

### What I tried
- 3,000 random runs, each with and without `--restore`, against a separate checker that took every
  player from a full board. They had up to 129 servers and 12,000 players, every kind of fault,
  `--ranges` from 1, empty servers, and leaders and boards that end inside a tie. It checked each
  number in the tables, the lists of servers, the order of the answers, and that restoring leaves
  the trace alone. All passed.
- Odd prizes, crashes, delays and seeds, numbers too long for 64 bits, repeated options, and crashes
  long after the run. Each was handled, or refused in one line with exit code 2.
- A full, closed or cut-short output, with and without `--trace`. Each exits with 3.
- Fleets of up to 4,096 servers, with half of them down or with very slow messages. I didn't rerun
  slow/limits.sh.
- README.md's three printed examples, and its advice on `--tries` over seeds 0 to 99. All hold.

## 2027-01-08, at ad6c2f2
A second review of the same code, which looked where the first didn't. I found no new bug. The slow
table of prizes above isn't fixed, and its three questions are still open.

### For the owner to decide
README.md says that splitting faults can be much slower, and doesn't promise how long the command
takes. The first two also need extreme options, so I don't count them as bugs.
- **Should a long `--delay` on a large fleet be refused?** `--servers 4096 --ranges 1000 --score 5`
  takes 25 s, and 348 s with `--delay 1m`, which sends 108 million messages. Having no players
  doesn't help: `--servers 4096 --players 0 --score 5` takes 2 s with `--delay 2s`, 20 s with `10s`,
  326 s with `1m`, and 693 s and 4.7 GB with `1h`. Each finished. (Some were timed side by side.)
- **Should `--tries` have a limit?** README.md says to raise it, and gives only the price in
  simulated time. Once a server has crashed it costs real time too. `--crash 5 --tries 1000000`
  takes 22 s, and with `--tries 1000000000`, as someone might write for "never give up", I stopped
  it after two minutes with nothing printed. At that rate it would take six hours.
- **Should `--help` exit with 3 when it can't be written?** `tmp/main --help > /dev/full` says so,
  but exits with 101, which NOTES.md doesn't list. A lost report gives 3.

### What I tried
- 2,000 random runs against a separate model of the servers, the network and the q-digest, which
  drew the same random numbers and took the scores from a full board. The first review checked that
  the answers hold the truth. This checked that they're exactly what the rules give:
  - every line of the trace, so each turn to substitutes, going back and giving up, at its time
  - the counts of messages, the crashed servers and the time of the last answer
  - which servers share an answer, its backups and its number of ranges
  - both ends of each rank and cutoff, with backups merged lowest number first

  They had up to 70 servers and 600 players, delays on both sides of 50ms and 100ms, crashes at the
  instant of a retry, and `--ranges` from 1. All matched.
- How wide the bounds are, at 333 scores. With the default `--ranges`, percentiles were 0.3 to 0.4
  points apart on average and 0.86 at worst, even after restoring 2,047 backups.
- slow/limits.sh, which passed in under four minutes, and all 24 of the owner's cases.
- About 90 odd command lines, with newlines, bytes that aren't UTF-8, other scripts' digits, values
  given to flags, and times from 1ns to 36,000 years. Each was handled, or refused in one line.
- Leaders, a board, loss and `--restore` together on 1, 2 and 4 cores. The output was the same.
- README.md's advice to raise `--leaders` and `--board` by the number of ties, on restored boards.
