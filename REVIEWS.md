# Reviews

## 2027-01-07, at 72a08d1
I added the package to new programs, as README.md says, and ran, built and released them. I tried 3,000
random drives against a map with known heights, with blasts, late answers and failed reads, up to 32
levels and at ±2^40. I also tried a side of 32,768, wavering, slanting roads, unreadable cells, many
stale areas, and the gaps that README.md and NOTES.md name. Outside those gaps, I saw no wrong height,
lost correction or panic.

Unless it says otherwise, a case has a large map and starts at (0, 0).

### Bugs
1. **A program that corrects a height can't be released, and that's each of the README's examples.**
   - Input: `stet new user tool`, and in it `stet add path/to/terrain mine/terrain`. Remove the
     starter's tests and src/rules.stet, put any of the three examples in src/main.stet, and run
     `stet release`. A `main` that only makes a Terrain with no rule and corrects one point will do too.
   - Right: a release, since SPEC.md asks for a package that other programs import. The first example
     is released with the package as it was at ccb41f3, but not at 9d47e74.
   - Seen: `release: FAILED: the claim at deps/mine.terrain/ring.stet:379 isn't proved.` It's the same
     with `--thorough` or `--fresh`, and the program's `stet prove` fails too. `stet run`, `stet build`,
     `stet prove deps` and the package's own `stet release` all pass.
2. **With no slack, a slanting road reads nearly three times the ground.** That's the default for a side
   under 32.
   - Input: side 16, five levels, and the default lead and slack. Load everything. For i from 1 to
     2,000, move to ((i + 1) / 2, i / 2) and call `load_missing`.
   - Right: README.md says that they "read up to half as much again", so at most about 99,000 cells.
   - Seen: 179,801 cells were read, of 65,990 different ones, which is 2.7 times. With a slack of 1 it's
     62,208. A side of 256 with no slack reads 2.4 times its ground.
3. **A strip that's given up is merged with new ground, so a place that can't be read holds that up.**
   - Input: side 8, one level, lead and slack 0. Load everything, move to (5, 5), take one request, which
     is (1, 4) to (9, 9), and `retry` it. Then keep taking all of the requests, giving up any that has
     the cell (8, 8) and answering the rest.
   - Right: (6, 2) gets a height. It's in the new strip from (4, 1) to (9, 4), which hadn't been
     requested, and NOTES.md says that given-up strips are merged "never with new ground".
   - Seen: the next request is (4, 1) to (9, 9), and (6, 2) stays without a height.

### For the owner to decide
These follow from rules or gaps that are written down, but could hurt a user.
- **A save between a blast and `mark_stale` spoils the office's map, with no warning.** Take side 8, two
  levels, lead and slack 0, the rule mean, and every height 1000. The office lowers (1, 0) and (1, 1) to
  0. The vehicle hasn't been told yet, corrects (0, 0) to 1400 and moves to (12, 0), which saves 1100 for
  level 1. `mark_stale` then doesn't call `save`, so nothing prompts the office to make that cell again.
  From (6, 0), the blasted point (1, 0) shows 1100, where the rule gives 600. A flush before the blast
  doesn't prevent this.
- **If `mark_stale`'s save fails, the old ground goes on showing.** One unsaved correction keeps the
  whole area at its old heights, and `is_loaded()` stays true, until a call succeeds.
- **One place that can't be read can leave `load_missing`'s caller with no heights at all.** Take side
  256 and five levels, and fail any read that covers (1500, 1500). Driving east along y = 0, and calling
  `load_missing` at each step, there's no height under the vehicle for 2,048 steps. Each call starts with
  the same coarse strip, and stops there.
- **Marking a blast a cell at a time takes minutes.** With side 1024 and five levels, 400 by 400 cells
  took 101 s to mark and 251 s to load, and a query took 0.16 ms in between. By rows it all took 5 ms.
  With side 256, 200 by 200 cells took 19 s. A caller who has a list of changed cells could well do this.
- **A rule only reaches the Terrain's own levels and map.** A Terrain with two levels never corrects an
  office's third. With (0, 0) to (5, 5) as its map, out of a larger one that's all 1000, correcting (4, 4)
  to 2600 saves 2600 on level 1, where the office's mean is 1400.
- **A new Terrain takes an old one's answer for its own,** and then ignores the right one. Making the
  windows afresh after a blast, with a read still out, showed the old 1000 and not 900. You've already
  chosen to keep this.

## 2027-01-07, at 0f1c0ba
The code is the same as in the review above, so its bugs are still open, and I looked elsewhere. I tried
stale areas that overlap or come several at once, roads with the default slack and a wavering position,
and failed saves in the README's blast example. That found what's listed below.

These showed nothing wrong:
- Eight tasks reading a real file into one shared Terrain, with short answers and stale areas. That
  program corrects no height, and it releases.
- 300 drives with scans and blasts under each rule in turn, with heights from the whole range of an
  `i32`. A JavaScript build gave the same answers.
- The order of requests in 20,000 short drives, a reader that can't keep up, and parking after a drive.
- Correcting the cell under the vehicle, for every lead and slack within the README's limit, at sides of
  3 to 39.
- Keeping a patch across a move, which doesn't compile.
- The benchmark at 9d47e74 and now. `mark_stale` hasn't slowed the other calls.

Unless it says otherwise, a case has a large map, starts at (0, 0) and has everything loaded.

### Bugs
1. **A few hundred overlapping stale areas take minutes, and are read about two cells at a time.**
   - Input: side 1024 and five levels. The office reports a growing area: for i from 1 to 300, mark
     (-i, -i) to (i, i) as stale. Then call `load_missing`, with a `read` that only fills the list.
   - Right: well under a second. README.md gives 330 µs each for 1,000 areas that are all marked before
     any is read. What's missing is one square on each level, and 400 such areas, largest first, take
     1 ms and five requests.
   - Seen: 59 s to mark and 228 s to load, in 238,701 requests for 479,720 cells. With 400 areas, I
     stopped it after 500 s.
   - Areas that follow a slanting flight do it too. Marking (i, i) to (i + 100, i + 100), for i from -400
     to 399, took 47 s and 100,830 requests. At a side of 256, 128 growing areas took 9 s and 43,157.
2. **A slack of 1 doesn't stop the windows rocking on a slanting road.** That's the default for a side of
   32 to 63.
   - Input: side 48, five levels, and the default lead and slack. For i from 1 to 2,000, move to
     (i - 2 * i / 5, 2 * i / 5) and call `load_missing`. Each step is one cell east or north.
   - Right: about 191,000 cells are read. README.md gives "`slack` at least 1" as the cure for rocking.
     With a side of 64, whose slack is 2, no cell is read twice.
   - Seen: 327,046 cells were read, of 191,394 different ones, which is 1.7 times. Level 0's window went
     backward on 377 steps. With a side of 32 and 3 * i / 7, it's 1.5 times.

### For the owner to decide
- **With a rule, marking a blast in several calls can spoil the office's map, with no warning.** README.md
  warns of "a move or a flush" before `mark_stale`, but another `mark_stale` does the same harm. Take side
  8, three levels, lead and slack 0, the rule mean, and every height 1000. The office does as README.md
  says: it stores what's handed back for cells that aren't stale, and makes the area's coarser cells again.
  - Correct (0, 1) to 1400. The office lowers (0, 0) to (4, 2) to 0, and that's marked a row at a time.
    The first call hands back (0, 1) as a cell to store, so it ends up as 1400. With one call it's 0.
  - Or correct (2, 1) to 1400, move to (8, 0) and load. The office lowers (0, 0) and (3, 0) to 0, and each
    is then marked. The second call doesn't call `save`. After a flush, cell (1, 0) of level 1 is 1100,
    where the rule gives 850, and the query at (3, 0) shows that.
- **The README's blast example writes over the new heights if `reconcile` fails.** Make it fail, and
  `main`'s flush gives the ordinary `save` 1050 for (1010, 1000), which is on the blasted bench. That's
  the write that the example's own comment warns against, and callers copy it.
- **The advice on wavering doesn't hold for a vehicle that's creeping along.** Take side 256, five levels
  and the default slack, whose limit is 4 cells. For i from 0 to 19,999, move to
  (i / 20 + 4 * (i % 2), i / 20 + 4 * (i / 2 % 2)) and load. That reads 9,424,498 cells, or 8 times its
  ground. Parked with the same wavering, it settles. README.md only speaks of a parked vehicle.
