# Notes

## Rules that must always hold
1. No two buildings on a map overlap by more than its allowed share, whatever was committed since I previewed, however far a tie moves my batch, and however the policy has changed.
2. My outlines all move by the same shift or not at all, and only if at least `min_agreeing` buildings agree on it, on the map as it is at the commit. Without a tie, that takes a majority too, and with one, they have to be more than half as many as it covers. A doubt moves nothing, and nor does a suspected shift.
3. When damage labels conflict, a validator chooses. The service never does.
4. My damage label is never lost or rewritten. It stays with its building, even through a split, unless a validator discards my outline by name.
5. A true neighbor isn't swallowed as a duplicate, and nothing doubtful reaches the map until a validator settles it. While a batch's shift is doubtful, found or not, that holds back the whole batch until a validator names an option, or a tie that stands.
6. Only a validator changes a map or its policy, and all of a change is made, or none of it. What they commit is what they previewed, and only once.
7. An outline that's accepted is stored convex, and no wall of it is more than about 2 cm from where I drew it.
8. Changing a policy never moves, removes or relabels a building.
9. If my batch is traced exactly, at a shift that the rules below promise to find, my labels never go to other buildings unless a validator chooses that. The accepted limit is a tolerance that's wider than the buildings. There, new neighbors that outnumber the traced buildings look just like an exact tracing of those next door, and their labels can land on them.
10. A tie that stands puts the tied outline in the tied building's group, and a tie that stands at its start is never refused.
11. Other members' previews may delay mine, or get me 429 `busy`, but never any other error.

## Other rules

### Outlines
- Corners are rounded to the millimeter. They may go either way round, and may repeat the first corner at the end. One bad outline refuses the whole upload.
- An outline that isn't convex once it's rounded is stored as its convex hull, and its corners are counted as they were sent. It has to have been convex as it was sent (to a micrometer or so), or else have no dent deeper than 2 cm once it's rounded, and no walls that cross or double back.
- A dent is measured from the wall of the hull that spans it. So a notch that reaches across a house is refused, even if it ends within 2 cm of another wall (rule 7).
- Walls cross or double back if, as they were sent, they touch anywhere but at the corner between them, or if they go back along a wall of the hull by more than 2 cm.
- An outline's id is its batch's id and its position, and a building has the id of the outline that it was made from.

### Classes and labels
- Overlaps are exact, and then rounded up to half a square millimeter. Exactly the allowed share is allowed.
- An outline is `new` if it overlaps no mapped building beyond the allowed share. It's a `duplicate` if it and a building share at least 60% of the ground that they cover, unless another outline of the batch looks like a part of that building. Any other is a `possible_split`, even if it's neither a copy nor a part of a building.
- A duplicate doesn't change its building's shape, unless a validator keeps the outline in its place.
- An outline with no label conflicts with nothing. A new label is compared with the one that the map shows, so a conflict that was settled isn't raised again until someone disagrees with the choice.

### Finding a shift
- Without a tie, each outline is compared with the 32 nearest buildings of about its size, within `max_shift`. So with tents every 2.5 m, a true shift of 9 m isn't offered, and the validator is asked to choose among wrong ones.
- New houses count against a shift's majority. If three mapped houses agree exactly, and each has a new look-alike next door, there's no shift.
- A shift is found if enough buildings are within nine tenths of the tolerance of it, less 2 mm. One that needs more of the tolerance may be missed, as may one where an outline has several look-alikes within it. It's the median of its votes, or near that if the median would lose too many.

### Doubting a shift
- A shift is doubtful if it has a rival, which is another pairing of outlines with buildings that also has enough agreement, however near its offset. A rival gives some outline another building, or some building another outline, and the rest of its pairs may be the same. A second tracing whose center is inside the first isn't another outline, and leaving some pairs out doesn't make another pairing. Regular camps usually need confirming.
- The best shift is also doubtful if at least half of its agreeing pairs, as drawn, share no more than a quarter of the smaller shape, or than the allowed share if that's larger.
- It's doubtful too if, once it's applied, at least half of its agreeing buildings each share more than a quarter of the smaller shape with a second outline, whatever the allowed share.
- When no shift is found, every outline and building in a look-alike pair that's within the tolerance of no move is set aside. If `min_agreeing` of the remaining buildings agree on one offset, each with a different remaining outline, the batch is doubtful. That may be missed only if it needs more than nine tenths of the tolerance, less 2 mm.
- The suspected shift is the one of those offsets that the most buildings agree on, and then the one whose median is shortest. It's centered as a tied shift is, but with no tied pair, and on just the pairs that raise the doubt, so a tie may find more that agree. Its ids are of the nearest of those pairs, and then of the earliest outline.

### Ties
- A tied shift is the median of the look-alike pairs within the tolerance of its start, taking the nearest pairs first, and each outline and building once. It may end up a little over 100 m long, and the tied outline and building needn't look alike.
- If those two don't overlap beyond the allowed share at the median, only the start is tried. Otherwise, a tie that doesn't stand at the median is moved back toward the start, an eighth of the way at a time, until it does, by `agreeing` and `covered` as they are at each step. If it never does, the refusal gives the numbers of the first place that was tried.
- For a tie or a suspected shift, `agreeing` is the most buildings that can each be given a different look-alike outline, within the tolerance of the shift once it's centered.
- A tie with an empty id, or an empty `?tie=`, is malformed. A tie that doesn't stand gets `tie_not_agreed`, even if it would also be `piled_up`.

### Policies and members
- Waiting outlines and replaced buildings don't keep the allowed share from being lowered. A refusal names one pair that overlaps too much, and there may be others.
- A validator may commit their own batch.
- Every member can read every map and batch. Volunteers appear by their member id, and not by name.

### Limits
- A batch has 1 to 1,000 outlines, with at most 20,000 pairs whose bounding boxes overlap. An outline has at most 64 corners, spans at most 500 m along each axis, and is within 1,000 km of the origin along each.
- A batch gets no preview (409 `piled_up`) if, once shifted, it has over 50,000 pairs of an outline and a mapped building whose bounding boxes overlap. A validator can still reject it.
- A volunteer may have 100 batches waiting.
- A member's previews are made one at a time, and the server makes one for each core, up to four. One gets 429 `busy` once it has waited 10 s behind that member's own, or then 20 s behind other members'. Any preview has 150 s in all.
