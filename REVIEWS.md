# Reviews

## 2027-01-07, of 4274514

One bug was found. Shapes below are upright rectangles, given by their lowest corners.

### Bug: a rival shift is missed, and labels land on the wrong buildings with nobody asked

**Input.** A map with `{"shift_tolerance": 2}`, and otherwise the defaults. It has three unlabeled tents of 2 × 2 m at (0,0), (2.5,0) and (5,0), and a hall of 20 × 12 m at (0,30). A batch traces the first two tents and the hall exactly, from imagery that's 2 m off:

    {"outlines": [
      {"corners": [[2,0], [4,0], [4,2], [2,2]], "damage": "destroyed"},
      {"corners": [[4.5,0], [6.5,0], [6.5,2], [4.5,2]], "damage": "intact"},
      {"corners": [[2,30], [22,30], [22,42], [2,42]]}]}

Preview it, and commit with just the token.

**The right answer.** The preview offers `dx` -2, on which all three buildings agree exactly. If it also offers the fit onto the next tents, the shift is doubtful, and the commit gets 422 `doubtful_shift`. NOTES.md says that a shift is found if enough buildings are within nine tenths of the tolerance of it, and that it's "doubtful if another pairing of outlines with buildings also has enough agreement, however near its offset". Its exception doesn't apply, since no outline has a second look-alike within 2 m of `dx` -2. At a tolerance of 1, this batch does get `dx` -2, as doubtful.

**What it did.** The only option was `dx` 0, with `is_doubtful` false, and there were three duplicates with no doubts. The commit got 200. The destroyed tent at (0,0) has no label, the intact one at (2.5,0) shows `destroyed`, and the one at (5,0), which nobody traced, shows `intact`.

Of about 82,000 random batches of rows, at tolerances of 1 to 3, 11 had an undoubted shift that paired outlines with the wrong buildings although the true one had enough agreement. They had up to 14 outlines. Ten were at a tolerance of 3, one at 2, and none at the default of 1.

### For the owner to decide

README.md or NOTES.md names most of these, so they aren't counted as bugs. Houses are 8 × 6 m, and are mapped at (0,0), (40,0) and (80,0).

- **A house can be mapped twice with no doubt.** Each of these got 200 for a commit with just the token, and doubled a house:
  - all three are traced 12 m off along y, which is beyond `max_shift`
  - only two are traced, 7 m off along y, which is fewer than `min_agreeing`
  - three are traced 2 m off along x, and a fourth mapped house is also 7 m off along y
  - the allowed share is 50%, and one is traced 4 m off along x
- **A row that's drawn well over the mapped one is merged into it,** labels and all, with no doubt. It was tried 2 m off along y.
- **In a camp of tents every 2.5 m, a true shift of 9 m isn't offered.** The validator gets 32 wrong options, as doubtful.
- **A raised share can't be taken back once a commit has used it** (the open question in NOTES.md). Committing a better tracing of one of the pair did free it.
- **On a busy server, lowering the share fails after 10 s, and not 20 s.** With 108,900 heavily overlapping huts of 64 corners, it took 17 s and got 200 when nothing else was writing. In each of three tries with one other write, that write waited 10 s, and the change got 503 "it can't be done now" and saved nothing. That's the store's way of letting others through, but the error doesn't say why, as the ticket asks.
- **Huge settlements can't be committed.** One outline that includes 40,000 tents got 422 `over_cpu` after 20 s. Splitting a building of 1,600 reports into 1,000 parts got 413 `over_memory`.
- **A stranger can join and fill the store.** One new account's 100 waiting batches took 66 MB.

### What else was tried, on the built server, and found right

- 38 odd policy bodies, through both `PATCH` and `POST /maps`; strangers, volunteers and a demoted validator; repeated idempotency keys and commits; outlines at each limit; and README.md's session.
- 1,377 random campaigns, with 16,524 commits, 9,966 changes of policy and 77,794 ties, judged by exact clipping. No overlap or covered building was miscounted, no label was lost, and no lower share was wrongly taken or refused.
- 200 races of a commit with two changes of policy, 15 kills during changes of policy, and paging across a restart.
- Batches of about 1,000 outlines, in dense camps and over maps of 100,000 buildings, at the ends of the policy's ranges. No preview took over 2 s.
