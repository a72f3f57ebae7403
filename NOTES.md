# Notes

## Rules that must always hold
1. Two varieties that can cross are never approved within the required distance while their flowering
   dates overlap. Nor is one approved beside a registered planting that could pollinate it. Whatever
   gardeners remove or withdraw, a registered relative still counts on the days that it flowered, unless a
   librarian removed that planting.
2. My plot holds the full minimum number of plants, beside all else that I grow there, on every day
   from sowing until the seed is ripe.
3. My seed has time to ripen before my season ends.
4. When a new planting threatens my commitment, I'm warned, and so is whoever planted it.
5. No reply tells anyone else where my plot is, or was, even a librarian. No other gardener can see my
   plantings or harvests, or change or remove anything that I've registered. All that a neighbor can do
   to my harvest is raise a warning, by registering a planting that threatens its seed.
6. I'm offered just the varieties that I could safely renew, oldest stock first, by the date that I'm
   shown. No offer is for a day that has passed, and one that I take at once is approved.
7. Once my seed is ripe, nothing that any gardener does hides from the librarian that it was at risk.
8. No harvest dates the library's stock unless a librarian accepted it, with the minimum number of
   plants, after its latest warning, and despite any that it has.
9. My commitment's flowering and ripe days are counted from the day that I really sowed it.

## Other rules

### The catalog
- Species' names are unique whatever their case, spacing and invisible characters, which include control
  characters and blanks such as U+2800. Varieties' are unique in their species just as they're typed, so
  "Delicata" and "delicata" are two. A variety's name that's taken gets 409 with no `code`.
- A `PATCH` may repeat a variety's stored name, even if that has nothing visible. An account's name may be blank.
- A variety's needs can't change (`in_use`) while it has a commitment that isn't past its ripe day.
  Its species never changes, and its stock can't be dated in the future.
- A `PATCH` that names `stock_harvested_on` sets the librarian's date, even to the one that's shown.
- A variety's `renewals` counts everyone's commitments that are under way, the reader's too. One with a
  harvest is under way while that's pending, and one without through the 60th day after its ripe day.

### Offers and commitments
- Nothing counts packets, so anyone may commit to a variety that's taken.
- Each offer stands alone, so taking one may rule out others. Stock of the same age is in the order
  it was entered.
- A plot that has its 500 crops is left out of offers even for days after they're cleared.
- A commitment's refusals come in the order 404, `too_many_crops`, `too_few_plants`, 400 for `sow_on`,
  `out_of_season`, `no_room`, `would_cross`. Each of those 409s has the advice on sown seed if it was sown
  before today, even if the plot couldn't take a planting.
- Rules 1 to 3 cover a commitment's past days too. So crops that have since finished flowering, or been
  cleared, count against it.

### Plantings and warnings
- A planting with no `variety_id` is taken to cross with every variety of its species. One with no
  flowering dates is taken to flower for as long as it's in the ground.
- A planting is never refused for being a threat. One that would overfill its plot gets `no_room`.
- A warning names the variety at risk and the days, and only the reader's own side of the pair. It doesn't
  tell even a librarian which of another's plantings raised it.

### Harvests
- A commitment has one harvest, which may be reported any time from its ripe day on. A report's refusals
  come in the order 404, 400, `not_ripe`, `decided`.
- A librarian may decide any harvest, even their own, and decide it again. The minimum that counts is
  the variety's at that moment, so raising it later leaves an accepted harvest accepted.
- A harvest may be sent back to pending any number of times, but a new warning leaves a rejected one
  rejected. Removing the planting undoes neither the sending back nor `at_risk`.

### Removing crops and plots
- Removing a planting removes its warnings, whoever does it. One that has begun stays with the
  commitment, and ends that day. Removing a commitment removes all of its warnings, even those that
  have begun.
- A commitment that's withdrawn between its sowing day and ripeness becomes a planting, until its
  gardener or a librarian removes that. It counts as that planting alone, with no distance of its own.
- A removed crop counts as it did on record, even in its gardener's own plot. It takes no room, is in no
  list, and raises no new warning. A commitment counts even if a librarian removed it, and so does a planting
  that they removed from their own plot.
- `has_warning` comes before `has_harvest`. A harvest can still be decided once its commitment is removed.
- A plot can be removed once its crops are over (`in_use`) and none of its commitments has a warning or a
  harvest, and they're removed with it. That holds for a librarian's own plot too. Anyone else's plot gets
  404, whatever it holds.

### Ranges and quotas
- A range of dates includes both ends. Exactly the required distance is too close.
- A variety may need up to 730 days, 50 km and a million plants. An area is 0.01 to a million square
  meters, in hundredths. No stock or sowing is dated before 1900.
- A gardener may have 20 plots, and may send each server 1,000 plantings an hour. A plot that has 500
  current crops takes no more plantings either (`too_many_crops`).
- Each server runs 8 searches for offers at once, and gardeners take turns. A search that has waited
  20 s gets 503.
- An empty `?species_id=`, `?flowering_on=`, `?taken=`, `?status=` or `?variety_id=` is malformed, and
  gets 400.
