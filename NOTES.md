# Notes

## Open questions
- Should rule 13 hold where the tolerance is wider than the buildings? There, new neighbors of mapped tents can count toward the true shift. If they outnumber the traced ones, the batch looks just like an exact tracing of the tents next door, and their labels can land on those. For now that's taken as part of the limit on wide tolerances that README.md gives.

## Rules that must always hold
1. No two buildings on a map overlap by more than its allowed share, whatever was committed since I previewed, and however its policy has changed.
2. My outlines all move by the same shift or not at all, and only when enough buildings agree on it. Without a tie, that takes a majority too. A doubt moves nothing, and nor does a suspected shift.
3. When damage labels conflict, a validator chooses. The service never does.
4. My damage label is never lost or rewritten. It stays with its building, even through a split, unless a validator discards my outline by name.
5. A true neighbor isn't swallowed as a duplicate, and nothing doubtful reaches the map until a validator settles it.
6. Only a validator changes the map. What they commit is what they previewed, all of it or none, and only once.
7. While a batch's shift is doubtful, found or not, nothing of it reaches the map until a validator names an option, or a tie that stands.
8. An outline that's accepted is stored convex, and no wall of it is more than about 2 cm from where I drew it.
9. A tie moves all of my outlines by one shift, and only if at least `min_agreeing` buildings agree, and they're more than half as many as it covers, on the map as it is at the commit.
10. However far a tie moves my batch, no commit leaves two buildings overlapping beyond the allowed share.
11. Only a validator changes a map's policy, and all of a change is made, or none of it.
12. Changing a policy never moves, removes or relabels a building.
13. If my batch is traced exactly, at a shift that the rules below promise to find, my labels never go to other buildings unless a validator chooses that.
14. A tie that stands puts the tied outline in the tied building's group, and a tie that stands at its start is never refused.
15. Other members' previews may delay mine, or get me 429 `busy`, but never any other error.

## Other rules
- Corners are rounded to the millimeter. They may go either way round, and may repeat the first corner at the end. One bad outline refuses the whole upload.
- An outline that isn't convex once it's rounded is stored as its convex hull, and its corners are counted as they were sent. It has to have been convex as it was sent (to a micrometer or so), or else have no dent deeper than 2 cm once it's rounded, and no walls that cross or double back.
- A dent is measured from the wall of the hull that spans it. So a notch that reaches across a house is refused, even if it ends within 2 cm of another wall (rule 8).
- Walls cross or double back if, as they were sent, they touch anywhere but at the corner between them, or if they go back along a wall of the hull by more than 2 cm.
- The allowed share is of the smaller outline, so a shed can't hide inside a hall.
- A lower allowed share is judged by the buildings that are on that map now, and old overlaps are never excused. Waiting outlines and replaced buildings don't count. A refusal names one pair that overlaps too much, and there may be others.
- Previews, ties and commits go by the policy as it is then, even for a batch that was already waiting. A token outlasts a change of policy just if its preview is still the same.
- Overlaps are exact, and then rounded up to half a square millimeter. Exactly the allowed share is allowed.
- An outline is `new` if it overlaps no mapped building beyond the allowed share. It's a `duplicate` if it and a building share at least 60% of the ground that they cover, unless another outline of the batch looks like a part of that building. Any other is a `possible_split`, even if it's neither a copy nor a part of a building.
- A look-alike is a building that an outline would share 60% with if their centers met. Without a tie, each outline is compared with the 32 nearest buildings of about its size, within `max_shift`. So with tents every 2.5 m, a true shift of 9 m isn't offered, and the validator is asked to choose among wrong ones.
- Without a tie, a shift needs `min_agreeing` buildings, and more than half of the outlines that have a look-alike. New houses count against it: if three mapped houses agree exactly, and each has a new look-alike next door, there's no shift.
- A shift is found if enough buildings are within nine tenths of the tolerance of it, less 2 mm. One that needs more of the tolerance may be missed, as may one where an outline has several look-alikes within it. It's the median of its votes, or near that if the median would lose too many.
- A shift is doubtful if another pairing of outlines with buildings also has enough agreement, however near its offset, or if at least half of its agreeing pairs, as drawn, share no more than a quarter of the smaller shape, or than the allowed share if that's larger. Regular camps usually need confirming.
- Another pairing is one that gives some outline another building, or some building another outline. The rest of its pairs may be the same. A second tracing whose center is inside the first isn't another outline, and leaving some pairs out doesn't make another pairing.
- The best shift is also doubtful if, once it's applied, at least half of its agreeing buildings each share more than a quarter of the smaller shape with a second outline, whatever the allowed share. That changes no option and no class.
- When no shift is found, every outline and building in a look-alike pair that's within the tolerance of no move is set aside. If `min_agreeing` of the remaining buildings agree on one offset, each with a different remaining outline, the batch is doubtful. That takes no majority, and the offset is only shown, as `suspected`. It may be missed only if it needs more than nine tenths of the tolerance, less 2 mm.
- The suspected shift is the one of those offsets that the most buildings agree on, and then the one whose median is shortest. It's centered as a tied shift is, but with no tied pair, and on just the pairs that raise the doubt, so a tie may find more that agree. Its ids are of the nearest of those pairs, and then of the earliest outline.
- A tied shift starts from the offset between the two centers, which may be 100 m long. It's the median of the look-alike pairs within the tolerance of that, taking the nearest pairs first, and each outline and building once. If the tie doesn't stand at the median, it's moved back toward the start, an eighth of the way at a time, until it does, by `agreeing` and `covered` as they are there. If it never does, the refusal gives the numbers of the first place that was tried. It may end up a little over 100 m long.
- A tie stands only where the moved tied outline overlaps the tied building beyond the allowed share, though the two needn't look alike. If they don't overlap that much at the median, only the start is tried.
- For a tie or a suspected shift, `agreeing` is the most buildings that can each be given a different look-alike outline, within the tolerance of the shift once it's centered.
- A tie with an empty id, or an empty `?tie=`, is malformed. A tie that doesn't stand gets `tie_not_agreed`, even if it would also be `piled_up`.
- A duplicate doesn't change its building's shape, unless a validator keeps the outline in its place.
- An outline with no label conflicts with nothing. A new label is compared with the one that the map shows, so a conflict that was settled isn't raised again until someone disagrees with the choice.
- An outline's id is its batch's id and its position, and a building has the id of the outline that it was made from.
- A validator may commit their own batch.
- Anyone may join, and every member can read every map and batch. Volunteers appear by their member id, and not by name.
- A batch has 1 to 1,000 outlines, with at most 20,000 pairs whose bounding boxes overlap. An outline has at most 64 corners, spans at most 500 m along each axis, and is within 1,000 km of the origin along each.
- A batch gets no preview (409 `piled_up`) if, once shifted, it has over 50,000 pairs of an outline and a mapped building whose bounding boxes overlap. A validator can still reject it.
- A volunteer may have 100 batches waiting.
- A member's previews are made one at a time, and the server makes one for each core, up to four. One gets 429 `busy` once it has waited 10 s behind that member's own, or then 20 s behind other members'. Any preview has 150 s in all.
