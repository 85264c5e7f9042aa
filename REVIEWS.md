# Reviews

## 2027-01-06, after the ticket on limits
No bug was found.

### What was tried
- An optimized caller outside the project, against its own plain reader, on 5,000 random sports of 1 to 256 kinds of event and logs of up to 32 MiB. Boundaries, bad events and cuts were put at the edges of the package's runs, parts and batches. It compared checks, summaries and audits, whole and in shuffled pieces, with no limit and with limits of 1, 2 and the number of bad games, give or take one. A piece that was left out was always refused.
- The README's five examples, through `stet add`, and callers that prove `claim never panics` as it says.
- The demo, on odd values of N, odd file names, links, folders, slow pipes, its own output, a full output device, empty and cut-off files, CR and CR LF line ends, and 4.4 GB with its faults at the very end.
- Times and memory on 400 MB, changing the size of the pieces and the limit.

### For the owner to decide
README.md or NOTES.md names each of these gaps, so none is counted as a bug. The worst are first. The sport in 1 to 3 is the README's, with `(` opening games.

1. **Pieces that were audited under a limit, and joined without it, give a wrong report with no warning.** That's an easy slip, since `with_limit` leaves the first auditor usable. Audit `(x)(G)(x)` at 0 and `(G)(x)` at 9 with a limit of 1, and join them with the unlimited auditor. The log has 5 games, and games 1, 3 and 5 are bad. The report has 4 games, says that no limit was reached, and lists games 1, 2 and 4. Game 2 is the good `(G)`, listed with a size of 1. Should a join refuse pieces that have another limit?
2. **A check in pieces passes a bad log if a summary is left out.** `(GG)G(G)` is impossible at 4, but the summaries of `(GG)` and `(G)` join as possible. The ticket on audits accepted this. An audit refuses a missing piece, unless it's the last and the join is given the pieces' total as the log's size.
3. **A join that has enough bad games still needs every piece.** With a limit of 1, `(GG)(` at 0 and `G)G(G(x` at 5 settle the report on the ticket's 17 events, but the join fails with `missing(12)`. So a caller who reads a large archive in pieces has to read all of it. This is the open question in NOTES.md.
4. **Small pieces miss the ticket's targets for a limit,** which are under 50 MB and less time than a clean audit (34 ms here). These are for 400 MB of lines that are each just `G`, with a limit of 100, and CR LF lines cost about the same. Are the targets meant for pieces of under 64 KiB?

   | Pieces | Time | Memory beyond the log |
   |-|-:|-:|
   | None | 0.1 ms | under 1 MB |
   | 1 MB | 6 ms | 3 MB |
   | 64 KiB | 13 ms | 37 MB |
   | 32 KiB | 25 ms | 71 MB |
   | 16 KiB | 47 ms | 144 MB |
   | 4 KiB | 127 ms | 568 MB |

5. **The sample sport passes some games that can't happen,** as it keeps no score. `(|)` has no kick-off, and `(kpG|kt|kp|kp|)` goes to extra time at 1-0 and then has a shoot-out with no kick. The demo calls both good.
