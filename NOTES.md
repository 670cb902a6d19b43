# Notes

## Open questions
SPEC.md is a short brief, so these were decided here.
- **Do ties share a rank?** Yes. A score's rank is one more than the number of higher scores.
- **Must the servers agree?** No. Faults can leave them with answers that cover different servers,
  and each answer is right for the servers that it lists.
- **Does a crashed server come back?** No. Its scores still count if it had passed them on, or with
  `--restore`.
- **Is a backup added to an answer that already covers its server?** No, as that would break rule 4.
  So that server isn't in the answer's "From backup" line.
- **Are restored answers the same if they cover the same servers?** Only if they used the same
  backups. Otherwise they're printed apart, as their "From backup" lines differ and their bounds may.
- **When is the network sound?** When it loses no message and each takes under 50ms, so that a
  response always beats the next retry. It may still repeat and reorder them, and servers may crash.
- **When is a number too long for 64 bits?** Above 9,223,372,036,854,775,807, as the options are
  signed. Such a `--ranges`, `--leaders` or `--board` is a bad option, even for a few players.
- **What if `--tries` is given twice?** Only the last counts, as with any option that takes one
  value, so only the last has to be in range.

## Rules that must always hold
1. My true rank among the covered servers is never outside the bounds that I'm shown.
2. The true cutoff for a prize is never outside the range that's shown.
3. Compressing a summary never loses or invents a player.
4. No server's players are counted twice, and an answer lists exactly the servers that it counts.
5. A summary never outgrows its size limit, and its bounds are never wider than that limit explains.
6. Whatever fails, every server that stays up ends with an answer. If the network is sound, that
   answer covers every server that stayed up.
7. A run is refused for its size if and only if it's over a limit (README.md gives them), however
   large the numbers are, and before any scores are made up.
8. The servers that crash are those that I name, each at the earliest time that I gave it, and
   exactly `--crashes` others.
9. An answer's leaders are exactly the best `--leaders` players of the servers that it covers, and
   its count of the others who tie with the last is exact, whatever the faults and the order of
   merging. A summary never holds more leaders than that, even in a tie.
10. Every known player (a leader, or one who ties with the last) gets an exact rank, and every prize
    that ends among them gets an exact cutoff.
11. Leaders never widen a bound, or put the truth outside it.
12. With `--restore`, no answer leaves out a server that crashed.
13. Restoring never drops a server that an answer would have covered without it, and never adds one
    that stayed up.
14. A run is refused for its tries if and only if they're outside 1 to 1,000, and before any scores
    are made up.
15. A further score or prize adds little to a run's time, however large the summaries are, and
    changes no other number.

## Other rules
- Scores are whole numbers from 0 to 999,999, and higher is better.
- A summary's size is the number of its ranges that hold any players. Leaders don't count toward it.
- A percentile is the share of the covered players who don't beat the score. Its bounds are rounded
  outward.
- A prize's cutoff is the score in its last place, and everyone who ties with that wins. A
  percentage is of the covered players, rounded up to whole places. A prize with more places than
  there are players has no cutoff.
- With no `--score`, no `--prize` and no `--board` above 0, sample scores and prizes are shown.
- The board writes a server's number without commas, as the lists of servers do.
- A server repeats a request every 100ms. After `--tries` go unanswered it asks two substitutes,
  then four others, and so on. It leaves out the other half of its group only when all of that half
  has let its tries go unanswered, and doesn't go back for it, even if its summary then arrives.
- A server that says it's busy gets all of its tries again. If the search for substitutes has
  already passed it, the search goes back to it and carries on from there.
- A server that crashes gives no answer, even if it had finished. `--crash` with no time means from
  the start.
- `--crashes` can pick any server that no `--crash` names, and the run is refused if too few are
  left. Those crashes are spread over one `--delay` for each round.
- A message takes a whole number of milliseconds, from 1 up to `--delay`.
- The answer that covers the most servers, counting restored ones, is printed first. Answers that
  cover equally many go by the lowest server that gives each.
- The exit code is 0 even if every server crashes, 2 for a bad option, and 3 if the report couldn't
  be written. A bad option gets one line on standard error, and nothing on standard output.
- `--help` may exit with 101 if it can't be written.
- The refusal of a `--tries` value gives the range, even if the value isn't a whole number.
