# Reviews

## 2027-01-06, after the ticket on limits
No bug was found.

### What was tried
- An optimized caller outside the project, against its own plain reader, on 5,000 random sports of 1 to 256 kinds of event and logs of up to 32 MiB. Boundaries, bad events and cuts were put at the edges of the package's runs, parts and batches. It compared checks, summaries and audits, whole and in shuffled pieces, with no limit and with limits of 1, 2 and the number of bad games, give or take one. A piece that was left out was always refused.
- The README's five examples, through `stet add`, and callers that prove `claim never panics` as it says.
- The demo, on odd values of N, odd file names, links, folders, slow pipes, its own output, a full output device, empty and cut-off files, CR and CR LF line ends, and 4.4 GB with its faults at the very end.
- Times and memory on 400 MB, changing the size of the pieces and the limit.

### For the owner to decide
README.md or NOTES.md names each of these gaps, so none is counted as a bug. The worst are first. The sport in 1 to 3 is the README's, with `(` opening games.

1. **Pieces that were audited under a limit, and joined without it, give a wrong report with no warning.** That's an easy slip, since `with_limit` leaves the first auditor usable. Audit `(x)(G)(x)` at 0 and `(G)(x)` at 9 with a limit of 1, and join them with the unlimited auditor. The log has 5 games, and games 1, 3 and 5 are bad. The report has 4 games, says that no limit was reached, and lists games 1, 2 and 4. Game 2 is the good `(G)`, listed with a size of 1. Should a join refuse pieces that have another limit?
2. **A check in pieces passes a bad log if a summary is left out.** `(GG)G(G)` is impossible at 4, but the summaries of `(GG)` and `(G)` join as possible. The ticket on audits accepted this. An audit refuses a missing piece, unless it's the last and the join is given the pieces' total as the log's size.
3. **A join that has enough bad games still needs every piece.** With a limit of 1, `(GG)(` at 0 and `G)G(G(x` at 5 settle the report on the ticket's 17 events, but the join fails with `missing(12)`. So a caller who reads a large archive in pieces has to read all of it. This is the open question in NOTES.md.
4. **Small pieces miss the ticket's targets for a limit,** which are under 50 MB and less time than a clean audit (34 ms here). These are for 400 MB of lines that are each just `G`, with a limit of 100, and CR LF lines cost about the same. Are the targets meant for pieces of under 64 KiB?

   | Pieces | Time | Memory beyond the log |
   |-|-:|-:|
   | None | 0.1 ms | under 1 MB |
   | 1 MB | 6 ms | 3 MB |
   | 64 KiB | 13 ms | 37 MB |
   | 32 KiB | 25 ms | 71 MB |
   | 16 KiB | 47 ms | 144 MB |
   | 4 KiB | 127 ms | 568 MB |

5. **The sample sport passes some games that can't happen,** as it keeps no score. `(|)` has no kick-off, and `(kpG|kt|kp|kp|)` goes to extra time at 1-0 and then has a shoot-out with no kick. The demo calls both good.

## 2027-01-06, a second look, where the review above didn't go
No bug was found.

### What was tried
- Other builds of an outside caller, against its own plain reader, on 1,000 random sports and logs of up to 600 KB: a release, `--no-avx512`, `--min`, `--dev`, Wasm and JavaScript, and with `STET_CORES` at 1 and 64. All agreed. The package's own `stet release` passes too. ARM, macOS and Windows weren't tried, as their runtimes aren't installed.
- The same comparisons from inside `parallel.map`, `cores.map` and `tasks.map`. One auditor shared by 200 audits across the cores, an auditor made as a `const`, and audits after others were stopped by a limit on time or memory. Positions, log sizes and limits of 2^56.
- Logs of 100 and 400 MB that were built to be slow: all fifteen states breaking at the end of each part, a bad game in every run of short games, and every game bad at its last event. No time grew faster than the log. The worst on 400 MB were 1.5 s whole, and 3.5 s in pieces of 1,000 events.
- The ticket's targets for a limit, on CR LF lines of 9 to about 1,600 events.
- The demo, on a file that's replaced or rewritten while it's read, a file that's larger than memory, 5,000 files at once, a byte order mark, NUL bytes, and limits of up to 10 million. A file that keeps changing is refused with a message.

### For the owner to decide
These are besides the five above, which still stand. The worst are first. The sport in 1 is the README's.

1. **Pieces in the wrong order, or with other settings, give a wrong answer with no warning.** README.md says so, and the ticket on audits leaves the order and the settings to the caller.
   - `G)(G` is impossible at 0, and has two bad games if `(` opens them. It passes if its two halves' summaries are swapped. It's also audited as one good game if the halves' positions are swapped, as nothing can tell that from the log `(GG)`.
   - `(G)G(G)` has two games if `(` opens them. Audit `G(G)` at 3 with `)` closing games instead, and the join reports one game, of size 7. A piece could carry its settings, so should a join refuse this, along with the mixed limits above?
2. **A file that's larger than memory ends the demo, even with `--limit 1`.** With 24 GB of memory and a big.log of 30 GB, `--games --limit 1 ok.log big.log bad.log` reports on ok.log, prints `stopped: Memory` and exits with 102. It doesn't name big.log, and never audits bad.log. A check does the same. NOTES.md says that a file that can't be read gives 1, and that later files are still audited. It isn't counted as a bug, since it's loud and SPEC.md expects a few hundred megabytes. Should such a file count as one that can't be read?
3. **With no file, `--games` exits with 0, as if all were good.** NOTES.md says so. It's easier to hit now: if N is left out and the file is named 2024, `--games --limit 2024` prints nothing and exits with 0, though the file is bad.
4. **In pieces of 1 MB, a limit saves no time on games of ordinary length.** Take the demo's 400 MB of invented games, with CR LF line ends and a limit of 100. Whole, it takes 2 ms. In pieces it takes 108 ms, against 110 ms with no limit and 24 ms for a clean log, although each piece has about 600 bad games. Lines of 108 events take 20 ms, and lines of 208 take 40 ms. The ticket's target is only for short games, and README.md says that a limited audit may read 8 MiB ahead. Is the target meant for these games too?
