# Reviews

## 2027-01-07, at fe7c868

I read all of the program's code, and ran it on Postgres. Cases that need days to pass ran as tests on the
simulated clock, which aren't committed. These found nothing wrong:
- README.md's walk-through, and about 2,500 requests with odd text, dates, numbers and cursors. None got 500.
- Another gardener and a caller with a false token, on another's plot, crops, warnings and harvest.
- One `idempotency-key` from 8 callers at once, 25 races of 24 neighbors for one species, and a restart.
- 9,980 commitments of one species in reach of one planting. Removing that planting took about 20 s
  (0.9 s with 2,000 warnings), and didn't hold up another gardener. I don't count it, as no library has so many.

### Bugs
Plots have 40 m² and a season of the whole year. V is a corn that needs 20 plants of 0.5 m² and 800 m, and
is ripe 120 days after sowing.

**1. A gardener sheds a warning by withdrawing before it begins, and crossed seed dates the stock.**
- Input: V flowers on days 30 to 40 after sowing.
  1. On day 0, Ann commits to V, sown that day. In the same plot she registers 2 m² of corn with no variety,
     sown on day 0, flowering on days 30 to 40 and cleared on day 45. She's warned for days 30 to 40.
  2. On day 29 she withdraws. Her plants stay on record as a planting, beside the corn, while both flower.
  3. On day 46 she removes both plantings, and commits to V again in that plot, sown on day 0.
- Right answer: 409 `would_cross`, which she gets if she withdraws on day 30 instead. NOTES.md says "Committing
  again can't shed a warning (rule 7)", "even if the planting and the warned commitment are gone". Its open
  question makes an exception of a removed crop that "had warned that seed", as this one had.
- What it did: 201. On day 120 her harvest had `at_risk` false, and the librarian saw no warning. It was
  accepted without `despite_warnings`, and dated V's stock. Every date and place that she gave was true.

**2. Seed that's sown today sheds a warning that has begun.** It takes a variety that flowers on its sowing day.
- Input: V flowers on days 0 to 5 after sowing, and all of this is on day 0. Ann commits to V, sown today. Bo,
  110 m away, registers corn with no variety for days -5 to 5, and removes it. Ann's warning stays, for day 0.
  She withdraws, and commits to V again in that plot, sown today.
- Right answer: 409 `would_cross`, which the same request gets on day 1. README.md's limits say "The days on
  which it had been at risk are kept, and committing to it again gets `would_cross`."
- What it did: 201. On day 120 her harvest had `at_risk` false, and was accepted without `despite_warnings`.

**3. A plot that has its 500 crops is offered a day that's then refused.** This is minor.
- Input: Ann registers 500 plantings of another species in her plot, each of 0.01 m², for days 0 to 5. She asks
  for `GET /offers`, and commits to what's offered. (Here V was ripe after 60 days.)
- Right answer: an offer that's approved when she takes it, or none. README.md said that offers are "just the
  first varieties that would be approved in one of the gardener's plots".
- What it did: it offered V in that plot for day 0, and the commitment got 409 `too_many_crops`.

### For the owner to decide
These follow from NOTES.md or README.md, so they may be deliberate. I saw each, and each could hurt someone.
1. **Sown seed that's refused warns nobody.** Bo's commitment has flowered. Ann, 110 m away, tells the library
   that she sowed a relative on the same day as he did, and gets `would_cross`. Bo has no warning, and his
   harvest is accepted as not at risk. If her plants were registered as a planting, README.md has her remove that
   first. That takes away Bo's warning if it hasn't begun, and it stays away when she's refused. Should the refusal
   tell her to register the plants, or warn him?
2. **A removed crop doesn't count against a late commitment** (the open question in NOTES.md). Ann got
   `would_cross`, Bo removed his planting that had flowered, and she got 201 and a harvest that wasn't at risk.
3. **A crop that was cleared yesterday can't be registered** (400 for `clear_on`). So a neighbor who tells the
   library late, with true dates, can't warn the seed that it flowered beside.
4. **A neighbor can find a plot to within a house or two.** With 24 trial plots and plantings, each removed at
   once, I placed a committed plot to within 45 m. Its gardener was left with no warning or other sign. SPEC.md
   says that warnings never reveal coordinates. A librarian can also read them, by issuing the gardener a token.
5. **Days at risk hold in just one square.** After withdrawing warned seed, Ann was refused in her plot, but
   approved with the same dates in a new plot 1 m to the south, across the square's edge.
6. **A mistaken planting marks a neighbor's seed for good.** Bo left out his `variety_id`, though he grew Ann's
   own variety, and corrected that at once. Her warning stayed. Even after a librarian removes such a planting and
   her commitment, she's refused if she commits to that seed again.
7. **Once a librarian removes a harvested commitment, late plantings don't reach it.** One that overlapped its
   flowering raised no warning, and the harvest stayed accepted and not at risk.

## 2027-01-07, at 11d81ac

The code is as it was for the review above, so its bugs stand, and I looked elsewhere. I read the code, ran it on
Postgres, and let days pass in simulated tests that aren't committed. These found nothing wrong:
- 64 gardeners at once, in about 33,000 requests to commit, plant, remove, report, decide and see offers. For part of
  that I killed the server 5 times, cut its database connections 8 times, and gave the database another time zone and
  date style. With retries under an `idempotency-key`, no commitment or planting was lost or doubled. No relatives
  were left too close, no threat unwarned, and no warned harvest accepted.
- One key for another request, from another gardener, on a `DELETE`, and on a reply with 3,900 warnings.
- A `PATCH` with part of `needs`, a null, a name that's taken or a species. Misspelled fields, and areas in thousandths.
- Paging by odd names, the limit of 1,000 plantings an hour over four cores, and lists among 120,000 warnings.
- `renewals` on the 60th and 61st days after ripeness, and a harvest that's reported after that.

### Bugs
Neither is likely in a small library. Unless it says otherwise, a plot has 40 m² and a season of the whole year, and a
variety needs 20 plants of 0.5 m² and 800 m.

**4. A species can be listed twice with an invisible character, and its relatives are then approved side by side.**
- Input: the librarian lists `"Cucurbita pepo"`, and then `"Cucurbita pepo\u007f"`, each with a variety that flowers on
  days 30 to 40. Two gardeners with plots at the same coordinates commit to one each, sown today.
- Right answer: 409 `name_taken` for the second name, as it gets with `\u200b`, or else 400. NOTES.md says "Species'
  names are unique whatever their case, spacing and invisible characters."
- What it did: 201 for the name and for both commitments, with no warning. No route merges or removes a species.
  The control characters `\u0001` and `\u001f` got 201 too, and so did the blank `\u2800` in place of the space.

**5. In a crowded town, `GET /offers` gets 500, and asking for less doesn't help.**
- Input: one species has 2,500 varieties, which flower on days 50 to 80. Twenty neighbors, with two plots of 2,500 m²
  each, have 20,000 plantings of it in all, with no variety. Each has 1 m², is sown on one of days 0 to 419, and is
  cleared 90 days later. A gardener with 20 plots, 110 m away, asks for offers. Nobody else is calling.
- Right answer: 200 with no items, which a gardener with one plot there got in 0.4 s. All of this is within the
  quotas, and README.md gives about a second for more varieties and plantings, when they're of 100 species.
- What it did: 500 after 11 s, with "this needs more CPU time than a request's limit of 250 ms: ask for less at a
  time". With 10,000 plantings it answered in 5 s. With 30,000, `?limit=1` got the 500 too. With 5,000 varieties and
  20,000 plantings, 10 plots were enough for it.

Not counted: with 5,000 varieties, and 3,900 commitments to one of them, `GET /varieties?taken=false` took 2.2 s.
README.md gives 0.11 s for 100,000 commitments.

### For the owner to decide
These go on from the list above. Each follows from NOTES.md or README.md, and I saw each.

8. **A wrong distance can't be corrected while the variety is being grown.** V was entered with 80 m in place of 800.
   Once Ann had committed, the `PATCH` got `in_use`, and a relative 440 m away was then approved. The librarian has to
   cancel her commitment first, which sends her no warning. If she sowed over 60 days ago, she can't commit again (400).
9. **Two relatives that flowered side by side can both be accepted.** Ann's harvest was accepted, and Bo, 110 m away,
   was refused for seed that had flowered with hers. The librarian removed her commitment, as they must before she
   can remove her plot. Bo was then approved, and both harvests were accepted without `despite_warnings`. Unlike in
   item 2, the library still had her harvest on record. Only a line in README.md's limits tells the librarian to wait.
10. **A rejected harvest with a mistyped count can never be accepted.** Ann reported 2 plants for 20, and was rejected.
    Her correction got `decided`, and accepting it got `too_few_plants`. A librarian can't send it back to pending.
11. **Taking today's offer and withdrawing at once leaves plants that were never sown.** Ann got a bare 204, and her
    new planting had Bo refused (`would_cross`). Neither reply mentions it.
12. **Removing a plot spreads its days at risk to the gardener's other plots.** Ann withdrew warned seed. The same
    variety and sowing day were approved in her plot 111 km away, but got `would_cross` there once she had removed the
    first plot.
13. **Long plots that touch are both approved.** Two of 2,500 m², with their points 500 m apart, took relatives that
    need 100 m. As strips of 5 by 500 m they'd meet end to end, and nothing asks for a plot's shape.
14. **A biennial is refused wherever there's a winter.** One that's ripe after 480 days got `out_of_season` for March
    to November. It did for `03-01` to `02-28` too, as 2028 has a February 29. So carrots and beets can only be renewed
    by a gardener who gives a season of the whole year, which turns off that check for all else in the plot.
15. **Far to the east, an offer's day has passed.** At 9 in the morning of March 3 in Auckland, a plot there was
    offered March 2, which was still the day in UTC.
