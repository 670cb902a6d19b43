# Your Rank Among Millions

Simulated game servers tell a player's worldwide standing without collecting every score in one
place. Each server builds a q-digest of its scores: a tree of score ranges, with thinly populated
ranges folded into wider ones. The servers swap and merge these in doubling rounds, and turn to
substitutes when a partner goes silent. The command makes up the scores and faults, and prints each
answer's bounds and the servers that it covers, with the truth beside it for comparison.

## Running it
`stet build` writes the program to tmp/main. By default it runs 64 servers with 2,000,000 players.

    $ tmp/main --servers 8 --crash 5 --crash 2@45ms --score 250000 --prize 1%
    Messages: 98 sent, 0 lost, 0 duplicated
    Crashed: servers 2, 5
    The last answer was ready after 1.246s.

    Answer from servers 0-1, 3-4, 6-7
      Covers servers 0-4, 6-7: 1,750,000 players in 1,852 ranges
      Leaves out server 5

        Score                Rank      Percentile  True rank
      250,000  102,730 to 111,218  93.64 to 94.13    110,844

       Prize  Places        Cutoff score  True cutoff
      top 1%  17,500  406,250 to 437,499      419,845

Server 2 had passed its summary on before it crashed, so its players still count. Also try:

    tmp/main --crashes 6 --loss 10 --duplicates 5   # random faults, which may split the answers
    tmp/main --servers 8 --crash 4-6 --trace        # watch the search for substitutes
    tmp/main --ranges 20000 --prize 100             # larger summaries give tighter bounds
    tmp/main --help

A q-digest's error is a share of all the players, about half a percent with the default 2,000
ranges. So it's good for percentiles, and rough for the top few places.

## What's proved
These hold for any scores, merged in any order.
- A score's true rank among the scores that went into a summary is within the bounds that the
  summary gives. So are its percentile, and the cutoff score for any number of prize places.
- Compressing a digest keeps its total count exactly, always ends, and leaves it within its limit.
- Two summaries are merged if and only if they have no server in common. A summary counts each
  server that it lists exactly once, and no other.
- Rank bounds are at most 80 × players ÷ the limit on ranges apart.
- A server's answer covers that server itself.

## What's only tested
- Every server that stays up gets an answer. If no message is lost and each takes under 50ms, that
  answer covers every server that stayed up.
- Each server starts from its own scores, and servers with the same coverage have the same answer.
- Cutoff ranges are no wider than the rank bounds call for.
- The simulated network, the options, turning a prize's percentage into places, and the printed
  report, including its true ranks and cutoffs.

## The code
| In src/ | What it holds |
|-|-|
| tree, digest, span | The q-digest, with its lemmas in proofs/ |
| summary | A digest and the servers that it covers |
| rounds, server | The rules that each server follows |
| standing | Percentiles and prizes |
| world, crashes, network | The made-up scores, the faults and the simulation |
| report, main | The command |
