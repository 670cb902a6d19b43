#!/bin/sh
# Runs the built program, $PROGRAM, with leaders among many players, and compares all that it prints.
set -eu

"$PROGRAM" --score 999000 --score 804658 --score 800000 --score 250000 \
  --prize 1 --prize 1000 --prize 0.01% --prize 0.1% --prize 1% --leaders 1000 --board 3 > payout
diff - payout << 'END'
Messages: 851 sent, 0 lost, 0 duplicated
Crashed: none
The last answer was ready after 342ms.

Answer from servers 0-63
  Covers servers 0-63: 2,000,000 players in 1,986 ranges, with 1,000 leaders

    Score                Rank       Percentile  True rank
  999,000                   4  99.99 to 100.00          4
  804,658               1,000   99.95 to 99.96      1,000
  800,000      1,001 to 3,075   99.84 to 99.95      1,047
  250,000  164,567 to 175,634   91.21 to 91.78    175,036

      Prize  Places        Cutoff score  True cutoff
      top 1       1             999,986      999,986
   top 1000   1,000             804,658      804,658
  top 0.01%     200             935,109      935,109
   top 0.1%   2,000  625,000 to 804,657      730,597
     top 1%  20,000  445,312 to 499,999      462,871

  Rank    Score  Server
     1  999,986      54
     2  999,843      21
     3  999,585      49
END

# The best player's server is down from the start, and its backup puts them back on the board.
"$PROGRAM" --leaders 10 --board 3 --crash 54 --restore > restored
diff - restored << 'END'
Messages: 1,482 sent, 0 lost, 0 duplicated
Crashed: server 54
The last answer was ready after 913ms.

Answer from servers 0-53, 55-63
  Covers servers 0-63: 2,000,000 players in 1,736 ranges, with 10 leaders
  From backup: server 54

  Rank    Score  Server
     1  999,986      54
     2  999,843      21
     3  999,585      49
END

"$PROGRAM" --servers 8 --players 400000 --seed 299 --leaders 10 --board 4 > tie
diff - tie << 'END'
Messages: 50 sent, 0 lost, 0 duplicated
Crashed: none
The last answer was ready after 199ms.

Answer from servers 0-7
  Covers servers 0-7: 400,000 players in 1,799 ranges, with 10 leaders

  Rank    Score  Server
     1  976,332       4
     2  972,144       1
     2  972,144       4
     4  961,447       7
END
