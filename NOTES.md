# Notes

## Rules that must always hold
1. My true rank among the covered servers, and the true cutoff for a prize, are never outside the
   bounds that I'm shown. Leaders may narrow those bounds, and never widen them.
2. Compressing a summary never loses or invents a player.
3. No server's players are counted twice, even from a backup, and an answer lists exactly the
   servers that it counts.
4. A summary never outgrows its size limit, and its bounds are never wider than that limit explains.
   It never holds more than `--leaders` leaders, even in a tie.
5. Whatever fails, every server that stays up ends with an answer. If no message is lost and each
   takes under 50ms, that answer covers every server that stayed up, even if messages are repeated
   or reordered and other servers crash.
6. A run is refused for its size or its tries if and only if it's outside the limits that README.md
   gives, however large the numbers are, and before any scores are made up.
7. The servers that crash are those that I name, each at the earliest time that I gave it, and
   exactly `--crashes` others.
8. An answer's leaders are exactly the best `--leaders` players of the servers that it covers, and
   its count of the others who tie with the last is exact, whatever the faults and the order of
   merging. Each of those players gets an exact rank, and every prize that ends among them gets an
   exact cutoff.
9. With `--restore`, an answer covers the servers that it would have covered without it, every
   server that crashed, and no others.
10. A further score or prize adds little to a run's time, however large the summaries are, and
    changes no other number.

## Other rules
**Scores and prizes**
- Scores are whole numbers from 0 to 999,999, and higher is better. A score's rank is one more than
  the number of higher scores.
- A summary's size is the number of its ranges that hold any players. Leaders don't count toward it.
- A percentile is the share of the covered players who don't beat the score.
- A prize's cutoff is the score in its last place, and everyone who ties with that wins. A prize
  with more places than there are covered players has no cutoff.

**Servers and faults**
- A server repeats a request every 100ms. After `--tries` go unanswered it asks two substitutes,
  then four others, and so on. It leaves out the other half of its group only when all of that half
  has let its tries go unanswered, and doesn't go back for it, even if its summary then arrives.
- If a server says that it's busy after the search for substitutes has passed it, the search goes
  back to it and carries on from there.
- A server that crashes never comes back, and gives no answer even if it had finished. `--crash`
  with no time means from the start.
- `--crashes` spreads its crashes over one `--delay` for each round. The run is refused if there are
  too few servers that no `--crash` names.
- A message takes a whole number of milliseconds, from 1 up to `--delay`.

**Options**
- With no `--score`, no `--prize` and no `--board` above 0, sample scores and prizes are shown.
- If an option that takes one value, such as `--tries`, is given twice, only the last counts, so
  only the last has to be in range.
- A `--ranges`, `--leaders` or `--board` above 9,223,372,036,854,775,807 is a bad option, even for
  a few players.
- The refusal of a `--tries` value gives the range, even if the value isn't a whole number.
- Many crashes with many tries get no further limit, however long the run takes.

**Output**
- The answer that covers the most servers, counting restored ones, is printed first. Answers that
  cover equally many go by the lowest server that gives each.
- The board writes a server's number without commas, as the lists of servers do.
- The exit code is 0 even if every server crashes, 2 for a bad option, and 3 if the report couldn't
  be written. `--help` may exit with 101 if it can't be written.
- A bad option gets one line on standard error, and nothing on standard output.
