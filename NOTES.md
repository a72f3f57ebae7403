# Notes

## Open questions about the spec
- **How much may a gardener learn of where another is?** Any answer that depends on distance lets
  someone home in on a garden, by registering plots around it. So a plot's neighbors are judged only
  by the square of about 110 m that each lies in. A persistent gardener can find that square, and in
  open country it may hold one house. The price is caution: plots up to about 340 m beyond the
  required distance can be treated as too close, even if one gardener has both.
- **Which plants can cross?** We take it to be different varieties of one species, from a list that
  the librarian keeps. Species that cross with each other have to be entered as one.
- **When does a variety flower?** The spec has the librarian enter no flowering dates and no spacing,
  though its rules need both. So a variety also has its days to first and last flower, and an area
  for each plant.
- **Who approves?** The service does, at once, if the rules allow it. The librarian can cancel.
- **What is dwindling?** Every variety is offered, and those with the oldest stock come first.
  Nothing counts packets, and a variety is still offered once someone has taken it on.
- **Biennials.** Every day from sowing to ripe seed has to be in the plot's season, so a variety that
  overwinters only fits a plot whose season is the whole year.
- **Large plots.** Distance is measured from the one point that a plot is registered at, so a field
  is best registered as several plots.

## Rules that must always hold
1. Two varieties that can cross are never approved within the required distance while their flowering
   dates overlap. Nor is one approved beside a registered planting that could pollinate it.
2. My plot holds the full minimum number of plants, beside all else that I grow there, on every day
   from sowing until the seed is ripe.
3. My seed has time to ripen before my season ends.
4. When a new planting threatens my commitment, I'm warned, and so is whoever planted it.
5. No other gardener is shown my address or coordinates, or can change what I've registered.
6. I'm offered just the varieties that I could safely renew, with the oldest stock first.
