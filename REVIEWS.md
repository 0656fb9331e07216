# Reviews

## 2027-01-07, at 72a08d1
I added the package to new programs, as README.md says, and ran, built and released them. I tried 3,000
random drives against a map with known heights, with blasts, late answers and failed reads, up to 32
levels and at ±2^40. I also tried a side of 32,768, wavering, slanting roads, unreadable cells, many
stale areas, and the gaps that README.md and NOTES.md name. Outside those gaps, I saw no wrong height,
lost correction or panic.

Unless it says otherwise, a case has a large map and starts at (0, 0).

### Bugs
1. **A program that corrects a height can't be released, and that's each of the README's examples.**
   - Input: `stet new user tool`, and in it `stet add path/to/terrain mine/terrain`. Remove the
     starter's tests and src/rules.stet, put any of the three examples in src/main.stet, and run
     `stet release`. A `main` that only makes a Terrain with no rule and corrects one point will do too.
   - Right: a release, since SPEC.md asks for a package that other programs import. The first example
     is released with the package as it was at ccb41f3, but not at 9d47e74.
   - Seen: `release: FAILED: the claim at deps/mine.terrain/ring.stet:379 isn't proved.` It's the same
     with `--thorough` or `--fresh`, and the program's `stet prove` fails too. `stet run`, `stet build`,
     `stet prove deps` and the package's own `stet release` all pass.
2. **With no slack, a slanting road reads nearly three times the ground.** That's the default for a side
   under 32.
   - Input: side 16, five levels, and the default lead and slack. Load everything. For i from 1 to
     2,000, move to ((i + 1) / 2, i / 2) and call `load_missing`.
   - Right: README.md says that they "read up to half as much again", so at most about 99,000 cells.
   - Seen: 179,801 cells were read, of 65,990 different ones, which is 2.7 times. With a slack of 1 it's
     62,208. A side of 256 with no slack reads 2.4 times its ground.
3. **A strip that's given up is merged with new ground, so a place that can't be read holds that up.**
   - Input: side 8, one level, lead and slack 0. Load everything, move to (5, 5), take one request, which
     is (1, 4) to (9, 9), and `retry` it. Then keep taking all of the requests, giving up any that has
     the cell (8, 8) and answering the rest.
   - Right: (6, 2) gets a height. It's in the new strip from (4, 1) to (9, 4), which hadn't been
     requested, and NOTES.md says that given-up strips are merged "never with new ground".
   - Seen: the next request is (4, 1) to (9, 9), and (6, 2) stays without a height.

### For the owner to decide
These follow from rules or gaps that are written down, but could hurt a user.
- **A save between a blast and `mark_stale` spoils the office's map, with no warning.** Take side 8, two
  levels, lead and slack 0, the rule mean, and every height 1000. The office lowers (1, 0) and (1, 1) to
  0. The vehicle hasn't been told yet, corrects (0, 0) to 1400 and moves to (12, 0), which saves 1100 for
  level 1. `mark_stale` then doesn't call `save`, so nothing prompts the office to make that cell again.
  From (6, 0), the blasted point (1, 0) shows 1100, where the rule gives 600. A flush before the blast
  doesn't prevent this.
- **If `mark_stale`'s save fails, the old ground goes on showing.** One unsaved correction keeps the
  whole area at its old heights, and `is_loaded()` stays true, until a call succeeds.
- **One place that can't be read can leave `load_missing`'s caller with no heights at all.** Take side
  256 and five levels, and fail any read that covers (1500, 1500). Driving east along y = 0, and calling
  `load_missing` at each step, there's no height under the vehicle for 2,048 steps. Each call starts with
  the same coarse strip, and stops there.
- **Marking a blast a cell at a time takes minutes.** With side 1024 and five levels, 400 by 400 cells
  took 101 s to mark and 251 s to load, and a query took 0.16 ms in between. By rows it all took 5 ms.
  With side 256, 200 by 200 cells took 19 s. A caller who has a list of changed cells could well do this.
- **A rule only reaches the Terrain's own levels and map.** A Terrain with two levels never corrects an
  office's third. With (0, 0) to (5, 5) as its map, out of a larger one that's all 1000, correcting (4, 4)
  to 2600 saves 2600 on level 1, where the office's mean is 1400.
- **A new Terrain takes an old one's answer for its own,** and then ignores the right one. Making the
  windows afresh after a blast, with a read still out, showed the old 1000 and not 900. You've already
  chosen to keep this.
