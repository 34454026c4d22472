# Reviews

## 2027-01-07, of 4274514

One bug was found. Shapes below are upright rectangles, given by their lowest corners.

### Bug: a rival shift is missed, and labels land on the wrong buildings with nobody asked

**Input.** A map with `{"shift_tolerance": 2}`, and otherwise the defaults. It has three unlabeled tents of 2 × 2 m at (0,0), (2.5,0) and (5,0), and a hall of 20 × 12 m at (0,30). A batch traces the first two tents and the hall exactly, from imagery that's 2 m off:

    {"outlines": [
      {"corners": [[2,0], [4,0], [4,2], [2,2]], "damage": "destroyed"},
      {"corners": [[4.5,0], [6.5,0], [6.5,2], [4.5,2]], "damage": "intact"},
      {"corners": [[2,30], [22,30], [22,42], [2,42]]}]}

Preview it, and commit with just the token.

**The right answer.** The preview offers `dx` -2, on which all three buildings agree exactly. If it also offers the fit onto the next tents, the shift is doubtful, and the commit gets 422 `doubtful_shift`. NOTES.md says that a shift is found if enough buildings are within nine tenths of the tolerance of it, and that it's "doubtful if another pairing of outlines with buildings also has enough agreement, however near its offset". Its exception doesn't apply, since no outline has a second look-alike within 2 m of `dx` -2. At a tolerance of 1, this batch does get `dx` -2, as doubtful.

**What it did.** The only option was `dx` 0, with `is_doubtful` false, and there were three duplicates with no doubts. The commit got 200. The destroyed tent at (0,0) has no label, the intact one at (2.5,0) shows `destroyed`, and the one at (5,0), which nobody traced, shows `intact`.

Of about 82,000 random batches of rows, at tolerances of 1 to 3, 11 had an undoubted shift that paired outlines with the wrong buildings although the true one had enough agreement. They had up to 14 outlines. Ten were at a tolerance of 3, one at 2, and none at the default of 1.

### For the owner to decide

README.md or NOTES.md names most of these, so they aren't counted as bugs. Houses are 8 × 6 m, and are mapped at (0,0), (40,0) and (80,0).

- **A house can be mapped twice with no doubt.** Each of these got 200 for a commit with just the token, and doubled a house:
  - all three are traced 12 m off along y, which is beyond `max_shift`
  - only two are traced, 7 m off along y, which is fewer than `min_agreeing`
  - three are traced 2 m off along x, and a fourth mapped house is also 7 m off along y
  - the allowed share is 50%, and one is traced 4 m off along x
- **A row that's drawn well over the mapped one is merged into it,** labels and all, with no doubt. It was tried 2 m off along y.
- **In a camp of tents every 2.5 m, a true shift of 9 m isn't offered.** The validator gets 32 wrong options, as doubtful.
- **A raised share can't be taken back once a commit has used it** (the open question in NOTES.md). Committing a better tracing of one of the pair did free it.
- **On a busy server, lowering the share fails after 10 s, and not 20 s.** With 108,900 heavily overlapping huts of 64 corners, it took 17 s and got 200 when nothing else was writing. In each of three tries with one other write, that write waited 10 s, and the change got 503 "it can't be done now" and saved nothing. That's the store's way of letting others through, but the error doesn't say why, as the ticket asks.
- **Huge settlements can't be committed.** One outline that includes 40,000 tents got 422 `over_cpu` after 20 s. Splitting a building of 1,600 reports into 1,000 parts got 413 `over_memory`.
- **A stranger can join and fill the store.** One new account's 100 waiting batches took 66 MB.

### What else was tried, on the built server, and found right

- 38 odd policy bodies, through both `PATCH` and `POST /maps`; strangers, volunteers and a demoted validator; repeated idempotency keys and commits; outlines at each limit; and README.md's session.
- 1,377 random campaigns, with 16,524 commits, 9,966 changes of policy and 77,794 ties, judged by exact clipping. No overlap or covered building was miscounted, no label was lost, and no lower share was wrongly taken or refused.
- 200 races of a commit with two changes of policy, 15 kills during changes of policy, and paging across a restart.
- Batches of about 1,000 outlines, in dense camps and over maps of 100,000 buildings, at the ends of the policy's ranges. No preview took over 2 s.

## 2027-01-07, second review, of 138a4f7

Two more bugs were found, and neither loses data. The first review's bug is still there, and is worse than both. **It happens under the default policy too,** if its input is halved: stalls of 1 × 1 m at (0,0), (1.25,0) and (2.5,0), and a hall of 10 × 6 m at (0,15), with the first two stalls and the hall traced 1 m off along x.

Shapes below are upright rectangles, given by their lowest corners. A house is 8 × 6 m, and a tent 2 × 2 m.

### Bug 1: a good preview gets 500 while other members are previewing

**Input.** A default map with 1,000 tents, 40 by 25, one every 2.5 m. A batch traces them all, 0.3 m off along x and 0.2 m along y. Alone, its preview gets 200 in about 0.6 s. Have several members ask for it at the same moment, each just once.

**The right answer.** Each gets the preview, if a little later, or at worst is told that the server is busy. The batch is within every limit in NOTES.md, where the only refusal for load is 429 `busy`, after a member has waited 10 s behind their own previews.

**What it did.** Some got 500 `over_cpu`, "this needs more CPU time than a request's limit of 250 ms: ask for less at a time", in one case after 0.6 s. A preview can't ask for less, and the reply doesn't say that trying again would work. Without a preview, a validator has no token to commit with.

| Cores | Who previews | Got 500 |
|-|-|-|
| 4 | 3 members at once | 1 of 60 |
| 4 | 8 members at once | 14 of 160 |
| 2 | 4 members at once | 6 of 40 |
| 4 | A validator, while 16 new accounts preview over and over | 13 of the validator's 20 |
| 1 | A validator, while 2 new accounts do that | 10 of the validator's 20 |

Anyone can join, so a stranger can do the last two. A batch of 500 tents failed too. It never happened with just two members, or with 1,000 houses spaced 12 m apart.

### Bug 2: a tie is refused, though it would stand nearer its start

**Input.** A default map with houses at (0,0), (40,0), (80,0), (120,0), (160,0) and (200,0). The batch is (0,20), (40,20.5) and (80,20.5), which trace the first three, and (120,25.7), (160,25.7) and (200,25.7), which are new neighbors of the rest. Preview with a tie of its first outline to the house at (0,0).

**The right answer.** 200, with `dy` between -20.3 and -20, `agreeing` 3 and `covered` 3, and three duplicates and three `new` outlines. At the median, -20.5, the three that agree are too few, since 6 are covered. NOTES.md says: "If too few agree with the median for the tie to stand, it's moved back toward the start until enough do." At the start, -20, the neighbors overlap by only 5%, and three are enough. (The ticket for ties didn't spell this out, so the owner might reword NOTES.md instead.)

**What it did.** 422 `tie_not_agreed`, with `agreeing` 3 and `covered` 6. Ties of the other two traced houses were refused too, so the batch can't be lined up. In random terraces traced 30 to 70 cm off, 31 of 26,567 true ties that stand at their start were refused.

### For the owner to decide

These follow the written rules, so they aren't counted as bugs.

- **A tie can stand while the tied building is mapped twice.** With `shift_tolerance` 3, seven tents are mapped at (0,0), (20,0) and so on. A batch has the first three at y = 20, and new neighbors of the other four at y = 22.5. A true tie of the first tent gave `dy` -22.5 and `agreeing` 7, and the tied outline was `new`. The commit got 200 with no settlement, doubled three tents, and put the neighbors' labels on the other four.
- **A tolerance wider than a tent hides a doubt.** With `shift_tolerance` 3, tents are mapped at (0,0), (40,0) and (80,0). A batch traces them at y = 2.5, and adds (7,0), (33,0) and (80,-7). There was no shift and no doubt, and the commit doubled all three. README.md's list of what a doubt can't catch doesn't have this.
- **Uneven splits pass for shifted imagery.** On a default map, three buildings of 10 × 6 m are each traced in place as parts 7 m and 3 m long. The batch got `dx` 1.5, undoubted, which also moved its new house. The groups were doubtful, but each larger part was classed `duplicate`. `?shift=0` gives the right preview.
- **A wide search on a large map gets no preview.** With 108,900 huts of 64 corners and `max_shift` 50, a batch of 1,000 scattered among them got 507 `over_memory`. At the default of 10 it previewed and committed.

### What else was tried, on the built server, and found right

- Data saved by 734a340, before ties and changes of policy: it loaded unchanged, and an old session and an old token still worked.
- Each data file cut short, with a bit flipped, or missing, and a second server on the same folder. The server either had all of the data or refused to start.
- 14,450 commits with random valid settlements, shuffled, with chains of splits, merges and discards. All got 200, and labels, reports and `replaced_by` matched a model.
- 35,735 jittered, thin, tiny and doubled rings, some at the edge of the map. None got a 500, and no stored wall was over 2 cm from the drawn one.
- Odd upload bodies, queries, names, roles and reasons, and ids and paging cursors from other maps and lists.
- 40 of the largest uploads at once, clients that hang up during a preview, and commits of about 1,000 outlines onto maps of 108,900 buildings, which took at most 2.2 s.
