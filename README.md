# Your Rank Among Millions

This command simulates game servers that tell a player's worldwide rank, percentile and prize
cutoffs without collecting every score in one place. Use it to see how tight those answers are, and
what becomes of them when servers crash or messages are lost.

Each server builds a q-digest of its scores, which is a tree of score ranges with thinly populated
ranges folded into wider ones. The servers swap and merge these in doubling rounds, and turn to
substitutes when a partner goes silent. The command makes up the scores and faults, and prints each
answer's bounds and the servers that it covers, with the truth beside it for comparison.

## Running it
`stet build` writes the program to tmp/main. By default it runs 64 servers with 2,000,000 players.
This run has eight servers, two of which crash. It asks for the rank of a score of 250,000, and for
the score that it takes to be in the top 1%.

    $ tmp/main --servers 8 --crash 5 --crash 2@45ms --score 250000 --prize 1%
    Messages: 98 sent, 0 lost, 0 duplicated
    Crashed: servers 2, 5
    The last answer was ready after 1.246s.

    Answer from servers 0-1, 3-4, 6-7
      Covers servers 0-4, 6-7: 1,750,000 players in 1,852 ranges
      Leaves out server 5

        Score                Rank      Percentile  True rank
      250,000  102,730 to 111,218  93.64 to 94.13    110,844

       Prize  Places        Cutoff score  True cutoff
      top 1%  17,500  406,250 to 437,499      419,845

Server 2 had passed its summary on before it crashed, so its players still count. Faults can
also leave the servers with different answers, each of which is right for the servers that it lists.
Here are some other runs to try:

    tmp/main --crashes 6 --loss 10 --duplicates 5   # random faults, which may split the answers
    tmp/main --crash 0-31 --crashes 10              # lose a rack, and ten more servers
    tmp/main --servers 8 --crash 4-6 --trace        # watch the search for substitutes
    tmp/main --ranges 20000 --prize 100             # larger summaries give tighter bounds
    tmp/main --help

A q-digest's error is a share of all the players, about half a percent with the default 2,000
ranges. So it's good for percentiles, and rough for the top few places unless you add `--leaders`.

If an answer leaves out a server that didn't crash, raise `--tries`, which can be 1 to 1,000. Lost
or slow messages can make a live server look silent, and a server doesn't go back for a half that it
gave up on. Over seeds 0 to 99, `--loss 20 --tries 12` and `--delay 500ms --tries 11` never left out
a live server. The price is a longer wait for a crashed server, as each try takes 100ms of simulated
time. Tries also cost real time once a server has crashed (see Limits).

## Paying prizes
`--leaders N` has every summary also carry its N best players, each a score and the server that it's
on. Higher scores come first, and then lower server numbers. A summary also counts how many more of
its players tie with its last leader. Those and the leaders are its known players.
- A score at or above the last leader's gets its exact rank, and a prize that ends among the known
  players gets its exact cutoff.
- Any other rank or cutoff gets the q-digest's bounds, less what the known players rule out.

`--board K` ends each answer with its first K leaders, and K can't be above `--leaders`. Both are 0
by default. To pay the top three:

    $ tmp/main --leaders 1000 --prize 3 --prize 1000 --prize 0.1% --board 3
    Messages: 851 sent, 0 lost, 0 duplicated
    Crashed: none
    The last answer was ready after 342ms.

    Answer from servers 0-63
      Covers servers 0-63: 2,000,000 players in 1,986 ranges, with 1,000 leaders

         Prize  Places        Cutoff score  True cutoff
         top 3       3             999,585      999,585
      top 1000   1,000             804,658      804,658
      top 0.1%   2,000  625,000 to 804,657      730,597

      Rank    Score  Server
         1  999,986      54
         2  999,843      21
         3  999,585      49

The winners are on servers 54, 21 and 49. Equal scores share a rank, and if the board ends inside a
tie, a line such as "Tied with the last: 2 more players" follows it. Raise both options by that many
to see their servers. A board has only the servers that its answer covers, so look for a "Leaves out"
line before you pay.

## Restoring crashed servers
Every server backs up the summary of its own players before the rounds begin, even one that's down
from the start. With `--restore`, once the run is over, each survivor adds the backups of the crashed
servers that its answer doesn't cover yet, lowest number first. Their players then count like any
others. Without the flag, this board would miss the world's best player:

    $ tmp/main --leaders 10 --board 3 --crash 54 --restore
    Messages: 1,482 sent, 0 lost, 0 duplicated
    Crashed: server 54
    The last answer was ready after 913ms.

    Answer from servers 0-53, 55-63
      Covers servers 0-63: 2,000,000 players in 1,736 ranges, with 10 leaders
      From backup: server 54

      Rank    Score  Server
         1  999,986      54
         2  999,843      21
         3  999,585      49

- "From backup" names the backups that the answer used, and is left out if there are none. Two
  answers may cover the same servers with different backups, and are then printed apart.
- A server that stayed up isn't restored, so still look for a "Leaves out" line before you pay.
- A crashed server still gives no answer, so there's none if they all crash.
- Restoring sends no messages and takes no simulated time. The trace and the lines above the first
  answer stay as they are.

## Limits
One process holds every server's scores and summaries, so the command refuses a run unless:
- `--servers` is at most 4,096.
- `--players` is at most 200,000,000.
- `--tries` is 1 to 1,000.
- `--servers` × (min(`--ranges`, `--players`) + min(`--leaders`, `--players`)) is at most 4,096,000.
  So the default ranges allow 2,048 servers with no leaders, or 62,000 leaders on 64 servers.

An allowed run may still be too large or too slow for your machine. These runs were all measured on
one machine with 4 cores.

| Options | Peak memory | Time |
|-|-:|-:|
| The defaults | 0.1 GB | 1 s |
| `--servers 2048` | 6.2 GB | 26 s |
| `--servers 4096 --players 200000000 --ranges 1000` | 5.2 GB | 66 s |
| `--players 200000000 --leaders 62000 --board 62000` | 2.5 GB | 22 s |
| `--servers 512 --players 0 --crash 0-255 --tries 1000` | 0.01 GB | 12 s |
| `--servers 4096 --players 0 --delay 1m` | 2.5 GB | 378 s |
| `--servers 1024 --crashes 512 --loss 100 --tries 1 --restore` | 1.2 GB | 183 s |

- **Memory.** A run near the limits can need about 7 GB.
- **Tries** cost real time once a server has crashed, as every one is simulated, and many crashes
  cost far more. The run above with 1,000 tries takes 0.1 s with the default six.
- **A long delay** on a large fleet can take minutes, even with no players, and `--delay` has no
  limit. The run above with a delay of a minute takes 0.2 s with the default.
- **Restoring** costs one merge for each backup that each different answer uses. That's little
  unless many servers crash and faults also split the rest. The last run above takes 2 s without
  `--restore`. It makes 262,144 merges, and the limits allow 16 times as many.

## What's proved
`stet prove` checks the program's claims for every possible input.

**Summaries.** These hold for any scores, merged in any order.
- Compressing a digest keeps its total count exactly, always ends, and leaves it within its limit.
- Two summaries are merged if and only if they have no server in common. A summary counts each
  server that it lists exactly once, and no other.
- A score's true rank is within the bounds that a summary gives. So are its percentile, and the
  cutoff score for any number of prize places.
- Rank bounds are at most 80 × players ÷ `--ranges` places apart. That's 4% of the players by
  default, and promises nothing for 80 ranges or fewer. Each end of a cutoff range is off by at most
  that many places. Where players are sparse, that can still be a wide range of scores.
- Percentile bounds are the rank bounds as a share of the players, rounded outward by under 0.01.
- A prize's percentage becomes the fewest places that hold that share of the players.
- A summary's leaders are exactly its best `--leaders` players, in order, or all of them if it has
  fewer. Its count of the others who tie with the last is exact. The same holds of a board's fewer
  rows, and their ranks are exact.
- Every known player gets an exact rank, and every prize that ends among them gets an exact cutoff.
- Leaders never widen the q-digest's bounds on a rank or a cutoff.

**Runs.** These hold for any fleet, with any crashes and any lost, repeated or late messages.
- Each answer counts exactly the made-up scores of the servers that it lists, and fits `--ranges`.
  The true ranks and cutoffs that the report works out are right for those servers, and are within
  the bounds that it pairs them with.
- Each answer's leaders are chosen from all the players of the servers that it lists, and no others.
  Each leader is on the server that's given for it.
- In each round, two groups of servers swap summaries. A server can turn to anyone in the other
  group as a substitute, and never gets a reply that would count a server twice.
- A server that says it's busy, during the round in which it was asked, gets all of its tries again,
  even if the asker had turned to substitutes.
- The simulation always ends, and every server that stays up has an answer that covers itself.
- By default the answers are ready within 22.44s of simulated time, and usually far sooner. The limit
  is R × (`--delay` + 100ms × (R × `--tries` + 1)), where R is the number of rounds: log₂ of
  `--servers`, rounded up.
- If `--loss` is 0 and `--delay` is under 50ms, each answer covers every server that stays up.
  Otherwise it may leave out live servers.
- Each server that `--crash` names crashes at the earliest time that it was given, and exactly
  `--crashes` others crash.
- Each crashed server leaves a backup of its own players, and no others. With `--restore`, no answer
  leaves out a server that crashed.
- Restoring an answer keeps every server that it covered, and adds only those that crashed. Its
  list of backups is exactly the servers that it gained. What's said above of an answer's scores,
  size, bounds and leaders holds for a restored one too.
- No scores are made up for a run that's over a limit, or whose `--tries` is outside 1 to 1,000, as
  the limits are checked whenever the options are read.
- The run is started with the given `--servers`, `--players`, `--ranges`, `--leaders`, `--tries`,
  `--loss`, `--duplicates` and `--delay`. The report sorts its answers by how many servers they
  cover.

**Where the proofs stop.**
- They end at each answer's numbers. That every answer is printed, and under the names of the
  servers that gave it, is only tested, with or without `--restore`. So is the rest of the text.
- They're about this simulated network, in which alarms ring on time and no message is forged.
- They don't cover a run that panics or runs out of memory. The servers' and the network's indexes
  and arithmetic are proved safe, apart from counters. The rest are checked at run time, as is the
  simulated clock's limit of 36,000 years.
- They don't say how long the command takes, or that it ends. Only the simulation is proved to end,
  and only without `--trace`, whose printing can block. Making up the scores, restoring and writing
  the report aren't.

## What's only tested
`stet test --scripts` tries these on examples and generated inputs, and no proof covers them.
- The options are read correctly. Every run that's within the limits and has enough servers left for
  `--crashes` is accepted, and each refusal has the right message and exit code.
- `--seed` chooses the faults and scores. `--crashes` can pick any server that isn't named, and its
  crashes come while the rounds are going on.
- The network really loses, repeats and delays messages as often as it's told to.
- A server retries on time, and uses all of its tries before it turns to a substitute. If it's asked
  for a summary early, it sends that as soon as it has it.
- Servers with the same coverage before restoring have the same answer, and the report prints each
  different answer once, with the servers that hold it.
- The time given for the last answer is when the last survivor finished.
- The report's tables and lists of servers have each number in the right place. A prize's percentage
  is taken of the players that the answer covers. Each answer has a board of its own leaders, with
  as many rows as `--board` asks for.
- `--leaders` leaves the ranges, messages, times, coverage and trace as they are without it.
- `--restore` merges the backups lowest number first, and leaves the trace and the lines above the
  first answer as they are without it. Nothing is restored without the flag.
- The default run's error is about half a percent, where the proved limit is 4%.
- A long table of scores or prizes takes at most about twice as long as one question, with
  `--leaders` or `--restore` too.
- Runs at the limits finish. That test is `PROGRAM=tmp/main slow/limits.sh`, which takes about four
  minutes, so it's run by hand.

## The code
| In src/ | What it holds |
|-|-|
| tree, digest, span | The q-digest |
| leaders | The best players, and the ties with the last |
| summary | A digest, its leaders and the servers that they cover, and the bounds that they give |
| rounds, server | The rules that each server follows |
| standing | Percentiles and prizes |
| world, crashes | The made-up scores and crashes |
| agenda, network | The simulation, with the claims about a whole run on `network.run` |
| backups | Restoring crashed servers to an answer |
| groups | A run's different answers, in order, and the servers that gave each |
| truth | The true ranks and cutoffs that are shown beside an answer |
| estimate | An answer's bounds, paired with the truth that they hold |
| report | The text that's printed |
| main | The options, and the steps of a run |
| setting, proofs/ | What the servers' and the network's proofs ask of each other, and the lemmas |

Each module's tests are in the .tests file beside it, and src/model.tests has the plain model that
they share. The tests of the whole command are in src/command/, by subject. The scripts in test/ run
the built program.
