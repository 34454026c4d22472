# Notes

## Open questions
SPEC.md leaves these open. Each says what the service does for now.

- **What is the allowed share, and of what?** It's 10% of the smaller outline, so a shed can't hide inside a hall. Each map may set its own when it's made, and can't change it later.
- **How many buildings are enough for a shift?** At least 3 (each map may set its own), and more than half of the outlines that have a look-alike nearby.
- **Is a row of identical houses a shifted copy of the row next door?** Geometry can't tell. The service proposes the shift, but the validator has to confirm or decline it.
- **Which class is an outline that overlaps a building too much, but is neither a copy nor a part of it?** There are only three classes, so it's a possible split, and goes to a validator.
- **May a validator commit their own batch?** Yes. A small team has to be able to load its base map.

## Rules that must always hold
1. No two buildings on a map overlap by more than its allowed share, whatever was committed since I previewed.
2. My outlines all move by the same shift or not at all, and only when enough buildings agree on it.
3. When damage labels conflict, a validator chooses. The service never does.
4. My damage label is never lost or rewritten. It stays with its building, even through a split, unless a validator discards my outline by name.
5. A true neighbor isn't swallowed as a duplicate, and nothing doubtful reaches the map until a validator settles it.
6. Only a validator changes the map. What they commit is what they previewed, all of it or none, and only once.
