# Notes

## Open questions about the spec
- Should a librarian be able to clear a mistaken planting that its gardener has already removed? For now
  no route does, so it counts for as long as a sowing can reach the days on which it flowered.

## Rules that must always hold
1. Two varieties that can cross are never approved within the required distance while their flowering
   dates overlap. Nor is one approved beside a registered planting that could pollinate it.
2. My plot holds the full minimum number of plants, beside all else that I grow there, on every day
   from sowing until the seed is ripe.
3. My seed has time to ripen before my season ends.
4. When a new planting threatens my commitment, I'm warned, and so is whoever planted it.
5. No reply tells anyone else where my plot is, or was, even a librarian. No other gardener can see
   or remove my plantings, or change anything that I've registered.
6. I'm offered just the varieties that I could safely renew, oldest stock first, by the date that I'm
   shown.
7. Once my seed is ripe, nothing that any gardener does hides from the librarian that it was at risk.
8. No harvest dates the library's stock unless a librarian accepted it, with the minimum number of
   plants, after its latest warning, and despite any that it has.
9. No other gardener can see or change my harvests, and no harvest tells anyone where my plot is. All
   that a neighbor can do to one is raise a warning, by registering a planting that threatens its seed.
10. My commitment's flowering and ripe days are counted from the day that I really sowed it.
11. No offer tells me to sow on a day that has passed.
12. Whatever gardeners remove or withdraw, my seed is never approved if a registered relative flowered
    too close at the same time, unless a librarian removed that planting.
13. An offer that I take at once is approved.

## Other rules
- Neighbors are judged by the square of about 110 m that each plot lies in. So plots up to about 340 m
  beyond the required distance can be treated as too close, even if one gardener has both.
- Relatives are different varieties of one listed species.
- A variety has its days to first and last flower, and an area for each plant.
- The service approves a commitment at once, if the rules allow it. A librarian can cancel it.
- A commitment may be sown from the 60th day before today to the 365th after, and can't be ripe before
  today. Its refusals come in the order 404, `too_many_crops`, `too_few_plants`, 400 for `sow_on`,
  `out_of_season`, `no_room`, `would_cross`.
- Each of those 409s for seed that was sown before today tells its gardener to register the plants as a
  planting, even if the plot couldn't take one. A 409 about an `idempotency-key` judges no seed, and doesn't.
- Rules 1 to 3 cover a commitment's past days too. So crops that have since finished flowering, or been
  cleared, count against it. So does a planting of the same plants.
- A removed crop counts against new commitments and offers as it did on record, on the days that it had
  flowered, through the day of its removal. That holds in its gardener's own plot, and once its plot is
  gone. It takes no room, is in no list, and raises no new warning.
- A planting that a librarian removes from someone else's plot is taken as a mistake, and doesn't count.
  One that they remove from their own plot does, and so does any commitment that they remove.
- Committing again can't shed a warning (rule 7). Seed that was sown before today gets `would_cross` if it
  flowered on a day when its gardener's seed of that variety was at risk in the same square, even if the
  warned commitment is gone and a librarian removed the planting. If that plot is gone too, this holds in
  all their plots.
- Nothing counts packets. A variety that's taken is still offered, unless `?taken=false` leaves it
  out, and anyone may commit to it.
- A variety's `renewals` counts everyone's commitments that are under way, the reader's too. One with a
  harvest is under way while that's pending, and one without through the 60th day after its ripe day.
- A variety's stock has the latest of the date that a librarian last gave it and the ripe days of its
  accepted harvests. A `PATCH` that names the date sets the librarian's, even to the one that's shown.
- A commitment has one harvest, which its gardener may report any time from its ripe day on, and correct
  while it's pending. A report's refusals come in the order 404, 400, `not_ripe`, `decided`.
- A librarian may decide any harvest, even their own, and decide it again. The minimum that counts is
  the variety's at that moment, so raising it later leaves an accepted harvest accepted.
- Each new warning sends an accepted harvest back to pending, and leaves a rejected one rejected.
  Removing the planting undoes neither that nor `at_risk`. A harvest may be sent back any number of times.
- Only a librarian may remove a commitment that has a harvest, and not while that's pending
  (`has_harvest`, after `has_warning`). The harvest stays, with `at_risk` as it was, and can be decided.
- A librarian is trusted to hand out tokens. Known limits, such as what that allows, are in README.md.
- Dates are in UTC, and a range of dates includes both ends. Exactly the required distance is too close.
- Between two commitments, the larger distance counts. Against a planting, only the commitment's does.
- A planting with no `variety_id` is taken to cross with every variety of its species. One with no
  flowering dates is taken to flower for as long as it's in the ground.
- A planting is never refused for being a threat, but is refused (`no_room`) if it would overfill its
  plot on any of its days, even a past one. It may be in the ground already, but can't be over.
- A warning names the variety at risk and the days, and only the reader's own side of the pair. A
  librarian sees every commitment, planting and warning, but no plot of another's, and a warning
  doesn't tell them which of another's plantings raised it.
- Removing a planting removes its warnings, whoever does it. One that has begun stays with the
  commitment, and ends that day. Withdrawing a commitment removes all of its warnings, even those that
  have begun.
- An empty `?species_id=`, `?flowering_on=`, `?taken=`, `?status=` or `?variety_id=` is malformed, and
  gets 400.
- A commitment that's withdrawn between its sowing day and ripeness becomes a planting, until its
  gardener or a librarian removes that. It counts as that planting alone, with no distance of its own.
- Each offer stands alone, so taking one may rule out others. Stock of the same age is in the order
  it was entered.
- A variety's needs can't change (`in_use`) while it has a commitment that isn't past its ripe day.
  Its species never changes, and its stock can't be dated in the future.
- A plot can't be changed. It can be removed once its crops are over (`in_use`) and none of its
  commitments has a warning (`has_warning`) or a harvest (`has_harvest`), and they're removed with it.
  That holds for a librarian's own plot too. Anyone else's plot gets 404, whatever it holds.
- Species' names are unique whatever their case, spacing and invisible characters, which include control
  characters and blanks such as U+2800. Varieties' are unique in their species just as they're typed, so
  "Delicata" and "delicata" are kept apart as two.
- A new name for a species, a variety or a plot gets 400 if it has nothing visible. One that's already
  stored stays usable, and a `PATCH` may repeat it. An account's name isn't held to this.
- A gardener may have 20 plots, with 500 current crops in each, and may send each server 1,000
  plantings an hour. A plot that has its 500 is left out of offers, even for days after they're cleared.
- Each server runs 8 searches for offers at once, and gardeners take turns. A search that has waited
  20 s gets 503.
- A variety may need up to 730 days, 50 km and a million plants. An area is 0.01 to a million square
  meters, in hundredths. No stock or sowing is dated before 1900.
- Only a new plot is held to 2,500 m². A larger one that's already registered works like any other.
