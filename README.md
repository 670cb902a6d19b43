# Your Rank Among Millions

Simulated game servers tell a player's worldwide standing without collecting every score in one
place. Each server builds a q-digest of its scores: a tree of score ranges, with thinly populated
ranges folded into wider ones. The servers swap and merge these in doubling rounds, and turn to
substitutes when a partner goes silent. The command makes up the scores and faults, and prints each
answer's bounds and the servers that it covers, with the truth beside it for comparison.

## Running it
`stet build` writes the program to tmp/main. By default it runs 64 servers with 2,000,000 players.

    $ tmp/main --servers 8 --crash 5 --crash 2@45ms --score 250000 --prize 1%
    Messages: 98 sent, 0 lost, 0 duplicated
    Crashed: servers 2, 5
    The last answer was ready after 1.246s.

    Answer from servers 0-1, 3-4, 6-7
      Covers servers 0-4, 6-7: 1,750,000 players in 1,852 ranges
      Leaves out server 5

        Score                Rank      Percentile  True rank
      250,000  102,730 to 111,218  93.64 to 94.13    110,844

       Prize  Places        Cutoff score  True cutoff
      top 1%  17,500  406,250 to 437,499      419,845

Server 2 had passed its summary on before it crashed, so its players still count. Also try:

    tmp/main --crashes 6 --loss 10 --duplicates 5   # random faults, which may split the answers
    tmp/main --crash 0-31 --crashes 10              # lose a rack, and ten more servers
    tmp/main --servers 8 --crash 4-6 --trace        # watch the search for substitutes
    tmp/main --ranges 20000 --prize 100             # larger summaries give tighter bounds
    tmp/main --help

A q-digest's error is a share of all the players, about half a percent with the default 2,000
ranges. So it's good for percentiles, and rough for the top few places unless you add `--leaders`.

If an answer leaves out a server that didn't crash, raise `--tries`, which can be 1 to 1,000. Lost
or slow messages can make a live server look silent, and a server doesn't go back for a half that it
gave up on. Over seeds 0 to 99, `--loss 20 --tries 12` and `--delay 500ms --tries 11` never left out
a live server. The price is a longer wait for a crashed server, as each try takes 100ms of simulated
time. Tries also cost real time once a server has crashed (see Limits).

## Paying prizes
`--leaders N` has every summary also carry its N best players, each a score and the server that it's
on. Higher scores come first, and then lower server numbers. A summary also counts how many more of
its players tie with its last leader. Those and the leaders are its known players.
- A score at or above the last leader's gets its exact rank, and a prize that ends among the known
  players gets its exact cutoff.
- Any other rank or cutoff gets the q-digest's bounds, less what the known players rule out.

`--board K` ends each answer with its first K leaders, and K can't be above `--leaders`. Both are 0
by default. To pay the top three:

    $ tmp/main --leaders 1000 --prize 3 --prize 1000 --prize 0.1% --board 3
    Messages: 851 sent, 0 lost, 0 duplicated
    Crashed: none
    The last answer was ready after 342ms.

    Answer from servers 0-63
      Covers servers 0-63: 2,000,000 players in 1,986 ranges, with 1,000 leaders

         Prize  Places        Cutoff score  True cutoff
         top 3       3             999,585      999,585
      top 1000   1,000             804,658      804,658
      top 0.1%   2,000  625,000 to 804,657      730,597

      Rank    Score  Server
         1  999,986      54
         2  999,843      21
         3  999,585      49

The winners are on servers 54, 21 and 49. Equal scores share a rank, and if the board ends inside a
tie, a line such as "Tied with the last: 2 more players" follows it. Raise both options by that many
to see their servers. A board has only the servers that its answer covers, so look for a "Leaves out"
line before you pay.

## Restoring crashed servers
Every server backs up the summary of its own players before the rounds begin, even one that's down
from the start. With `--restore`, once the run is over, each survivor adds the backups of the crashed
servers that its answer doesn't cover yet, lowest number first. Their players then count like any
others. Without the flag, this board would miss the world's best player:

    $ tmp/main --leaders 10 --board 3 --crash 54 --restore
    Messages: 1,482 sent, 0 lost, 0 duplicated
    Crashed: server 54
    The last answer was ready after 913ms.

    Answer from servers 0-53, 55-63
      Covers servers 0-63: 2,000,000 players in 1,736 ranges, with 10 leaders
      From backup: server 54

      Rank    Score  Server
         1  999,986      54
         2  999,843      21
         3  999,585      49

- "From backup" names the backups that the answer used, and is left out if there are none. Two
  answers may cover the same servers with different backups, and are then printed apart.
- A server that stayed up isn't restored, so still look for a "Leaves out" line before you pay.
- A crashed server still gives no answer, so there's none if they all crash.
- Restoring sends no messages and takes no simulated time. The trace and the lines above the first
  answer stay as they are.

## Limits
One process holds every server's scores and summaries, so the command refuses a run unless:
- `--servers` is at most 4,096.
- `--players` is at most 200,000,000.
- `--tries` is 1 to 1,000.
- `--servers` × (min(`--ranges`, `--players`) + min(`--leaders`, `--players`)) is at most 4,096,000.
  So the default ranges allow 2,048 servers with no leaders, or 62,000 leaders on 64 servers.

An allowed run may still be too large for your machine. These were measured on 4 cores, with no
faults. Faults that split the fleet into many different answers can make a run much slower.

| `--servers` | `--players` | `--ranges` | Peak memory | Time |
|-:|-:|-:|-:|-:|
| 64 | 2,000,000 | 2,000 | 0.1 GB | 0.7 s |
| 2,048 | 2,000,000 | 2,000 | 6.2 GB | 26 s |
| 4,096 | 2,000,000 | 1,000 | 6.9 GB | 29 s |
| 4,096 | 1,000 | 2⁶³ − 1 | 5.0 GB | 7 s |
| 1 | 200,000,000 | 4,096,000 | 3.2 GB | 33 s |
| 64 | 200,000,000 | 2,000 | 1.9 GB | 14 s |
| 64 | 200,000,000 | 64,000 | 3.8 GB | 26 s |
| 4,096 | 200,000,000 | 1,000 | 5.2 GB | 51 s |

These have leaders, and a board of them all. Each but the first is at the last limit.

| `--servers` | `--players` | `--ranges` | `--leaders` | Peak memory | Time |
|-:|-:|-:|-:|-:|-:|
| 64 | 2,000,000 | 2,000 | 1,000 | 0.1 GB | 0.9 s |
| 4,096 | 2,000,000 | 1 | 999 | 0.9 GB | 3 s |
| 4,096 | 2,000,000 | 500 | 500 | 3.5 GB | 17 s |
| 4,096 | 500 | 2,000 | 2⁶³ − 1 | 2.8 GB | 5 s |
| 1 | 200,000,000 | 1 | 4,095,999 | 3.2 GB | 31 s |
| 64 | 200,000,000 | 2,000 | 62,000 | 2.5 GB | 19 s |
| 4,096 | 200,000,000 | 500 | 500 | 4.0 GB | 51 s |

`--restore` costs one merge for each backup that each different answer uses. That's little unless
many servers crash and faults also split the rest. The last run here makes 262,144 merges, and the
limits allow 16 times as many.

| Options | Answers | Peak memory | Time without `--restore` | Time with it |
|-|-:|-:|-:|-:|
| `--crash 54` | 1 | 0.1 GB | 0.8 s | 0.8 s |
| `--servers 4096 --players 200000000 --ranges 1000 --crash 1-4095` | 1 | 2.0 GB | 46 s | 48 s |
| `--servers 2048 --crashes 1024` | 551 | 4.7 GB | 31 s | 69 s |
| `--servers 1024 --crashes 512 --loss 100 --tries 1` | 512 | 1.1 GB | 20 s | 166 s |

Tries cost real time once a server has crashed, as every one is simulated.
`--servers 2048 --crash 5 --tries 1000 --score 5` took 43 seconds on a slower machine than these
tables', though most of that is the size of the fleet. Many crashes cost far more:
`--servers 512 --players 0 --crash 0-255 --score 5` takes 0.1 s, and 14 s with `--tries 1000`.

`--delay` has no limit, and a long one on a large fleet can take minutes, even with no players.
`--servers 4096 --players 0 --score 5` takes 0.2 s, and 274 s and 2.5 GB with `--delay 1m`.

A long table of scores or prizes adds little. These have `--prize 1%` up to `--prize 100%`.

| Options | Answers | Time with one question | Time with 100 prizes |
|-|-:|-:|-:|
| `--servers 4 --ranges 1000000` | 1 | 1.0 s | 1.0 s |
| `--servers 512 --delay 2s` | 399 | 3.8 s | 4.6 s |
| `--servers 1024 --loss 100 --tries 1` | 1,024 | 1.6 s | 1.8 s |

## What's proved
**Summaries,** for any scores, merged in any order:
- Compressing a digest keeps its total count exactly, always ends, and leaves it within its limit.
- Two summaries are merged if and only if they have no server in common. A summary counts each
  server that it lists exactly once, and no other.
- A score's true rank is within the bounds that a summary gives. So are its percentile, and the
  cutoff score for any number of prize places.
- Rank bounds are at most 80 × players ÷ `--ranges` places apart. That's 4% of the players by
  default, and promises nothing for 80 ranges or fewer. Each end of a cutoff range is off by at most
  that many places. Where players are sparse, that can still be a wide range of scores.
- Percentile bounds are the rank bounds as a share of the players, rounded outward by under 0.01.
- A prize's percentage becomes the fewest places that hold that share of the players.
- A summary's leaders are exactly its best `--leaders` players, in order, or all of them if it has
  fewer. Its count of the others who tie with the last is exact. The same holds of a board's fewer
  rows, and their ranks are exact.
- Every known player gets an exact rank, and every prize that ends among them gets an exact cutoff.
- Leaders never widen the q-digest's bounds on a rank or a cutoff.

**Runs,** for any fleet, with any crashes and any lost, repeated or late messages:
- Each answer counts exactly the made-up scores of the servers that it lists, and fits `--ranges`.
  The true ranks and cutoffs that the report works out are right for those servers, and are within
  the bounds that it pairs them with.
- Each answer's leaders are chosen from all the players of the servers that it lists, and no others.
  Each leader is on the server that's given for it.
- In each round, two groups of servers swap summaries. A server can turn to anyone in the other
  group as a substitute, and never gets a reply that would count a server twice.
- A server that says it's busy, during the round in which it was asked, gets all of its tries again,
  even if the asker had turned to substitutes.
- The simulation always ends, and every server that stays up has an answer that covers itself.
- By default the answers are ready within 22.44s of simulated time, and usually far sooner. The limit
  is R × (`--delay` + 100ms × (R × `--tries` + 1)), where R is the number of rounds: log₂ of
  `--servers`, rounded up.
- If `--loss` is 0 and `--delay` is under 50ms, each answer covers every server that stays up.
  Otherwise it may leave out live servers.
- Each server that `--crash` names crashes at the earliest time that it was given, and exactly
  `--crashes` others crash.
- Each crashed server leaves a backup of its own players, and no others. With `--restore`, no answer
  leaves out a server that crashed.
- Restoring an answer keeps every server that it covered, and adds only those that crashed. Its
  list of backups is exactly the servers that it gained. What's said above of an answer's scores,
  size, bounds and leaders holds for a restored one too.
- No scores are made up for a run that's over a limit, or whose `--tries` is outside 1 to 1,000, as
  the limits are checked whenever the options are read.
- The run is started with the given `--servers`, `--players`, `--ranges`, `--leaders`, `--tries`,
  `--loss`, `--duplicates` and `--delay`. The report sorts its answers by how many servers they
  cover.

**Where the proofs stop:**
- They end at each answer's numbers. That every answer is printed, and under the names of the
  servers that gave it, is only tested, with or without `--restore`. So is the rest of the text.
- They're about this simulated network, in which alarms ring on time and no message is forged.
- They don't cover a run that panics or runs out of memory. The servers' and the network's indexes
  and arithmetic are proved safe, apart from counters. The rest are checked at run time, as is the
  simulated clock's limit of 36,000 years.
- They don't say how long the command takes, or that it ends. Only the simulation is proved to end,
  and only without `--trace`, whose printing can block. Making up the scores, restoring and writing
  the report aren't.

## What's only tested
- Reading the options. That includes accepting every run that's within the limits and has enough
  servers left for `--crashes`, and each refusal's message and exit code.
- That `--seed` chooses the faults and scores, that `--crashes` can pick any server that isn't named,
  and the times of those crashes.
- That the network really loses, repeats and delays messages as often as it's told to.
- Exactly when a server retries, that it uses all of its tries before it turns to a substitute, and
  that it sends a summary that was asked for early as soon as it has it.
- That servers with the same coverage before restoring have the same answer, and that the report
  prints each different answer once, with the servers that hold it.
- That the time given for the last answer is when the last survivor finished.
- The report's text: its tables, its lists of servers, and putting each number in the right place.
  That includes taking a prize's percentage of the players that the answer covers, and giving each
  answer a board of its own leaders, with as many rows as `--board` asks for.
- That `--leaders` leaves the ranges, messages, times, coverage and trace as they are without it.
- That `--restore` merges the backups lowest number first, and leaves the trace and the lines above
  the first answer as they are without it. Also that nothing is restored without the flag.
- That the default run's error is about half a percent. The proved limit there is 4%.
- That a long table takes at most about twice as long as one question, with `--leaders` or
  `--restore` too.
- That runs at the limits finish. `PROGRAM=tmp/main slow/limits.sh` takes about four minutes,
  so it's run by hand.

## The code
| In src/ | What it holds |
|-|-|
| tree, digest, span | The q-digest |
| leaders | The best players, and the ties with the last |
| summary | A digest, its leaders and the servers that they cover, and the bounds that they give |
| rounds, server | The rules that each server follows |
| standing | Percentiles and prizes |
| world, crashes | The made-up scores and crashes |
| truth | The true ranks and cutoffs that are shown beside an answer |
| agenda, network | The simulation. The claims about a whole run are on `network.run` |
| backups | Restoring crashed servers to an answer |
| report, main | The command |
| setting, proofs/ | What the servers' and the network's proofs ask of each other, and the lemmas |
