# Notes

## Open questions
SPEC.md is a short brief, so these were decided here.
- **Do ties share a rank?** Yes. A score's rank is one more than the number of higher scores.
- **Must the servers agree?** No. Faults can leave them with answers that cover different servers,
  and each answer is right for the servers that it lists.
- **Does a crashed server come back?** No. Its scores still count if it had passed them on.

## Rules that must always hold
1. My true rank among the covered servers is never outside the bounds that I'm shown.
2. The true cutoff for a prize is never outside the range that's shown.
3. Compressing a summary never loses or invents a player.
4. No server's players are counted twice, and an answer lists exactly the servers that it counts.
5. A summary never outgrows its size limit, and its bounds are never wider than that limit explains.
6. Whatever fails, every server that stays up ends with an answer. If the network is sound, that
   answer covers every server that stayed up.
