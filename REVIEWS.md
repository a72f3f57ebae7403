# Reviews

## 2027-01-07, at fe7c868

I read all of the program's code, and ran it on Postgres. Cases that need days to pass ran as tests on the
simulated clock, which aren't committed. These found nothing wrong:
- README.md's walk-through, and about 2,500 requests with odd text, dates, numbers and cursors. None got 500.
- Another gardener and a caller with a false token, on another's plot, crops, warnings and harvest.
- One `idempotency-key` from 8 callers at once, 25 races of 24 neighbors for one species, and a restart.
- 9,980 commitments of one species in reach of one planting. Removing that planting took about 20 s
  (0.9 s with 2,000 warnings), and didn't hold up another gardener. I don't count it, as no library has so many.

### Bugs
Plots have 40 m² and a season of the whole year. V is a corn that needs 20 plants of 0.5 m² and 800 m, and
is ripe 120 days after sowing.

**1. A gardener sheds a warning by withdrawing before it begins, and crossed seed dates the stock.**
- Input: V flowers on days 30 to 40 after sowing.
  1. On day 0, Ann commits to V, sown that day. In the same plot she registers 2 m² of corn with no variety,
     sown on day 0, flowering on days 30 to 40 and cleared on day 45. She's warned for days 30 to 40.
  2. On day 29 she withdraws. Her plants stay on record as a planting, beside the corn, while both flower.
  3. On day 46 she removes both plantings, and commits to V again in that plot, sown on day 0.
- Right answer: 409 `would_cross`, which she gets if she withdraws on day 30 instead. NOTES.md says "Committing
  again can't shed a warning (rule 7)", "even if the planting and the warned commitment are gone". Its open
  question makes an exception of a removed crop that "had warned that seed", as this one had.
- What it did: 201. On day 120 her harvest had `at_risk` false, and the librarian saw no warning. It was
  accepted without `despite_warnings`, and dated V's stock. Every date and place that she gave was true.

**2. Seed that's sown today sheds a warning that has begun.** It takes a variety that flowers on its sowing day.
- Input: V flowers on days 0 to 5 after sowing, and all of this is on day 0. Ann commits to V, sown today. Bo,
  110 m away, registers corn with no variety for days -5 to 5, and removes it. Ann's warning stays, for day 0.
  She withdraws, and commits to V again in that plot, sown today.
- Right answer: 409 `would_cross`, which the same request gets on day 1. README.md's limits say "The days on
  which it had been at risk are kept, and committing to it again gets `would_cross`."
- What it did: 201. On day 120 her harvest had `at_risk` false, and was accepted without `despite_warnings`.

**3. A plot that has its 500 crops is offered a day that's then refused.** This is minor.
- Input: Ann registers 500 plantings of another species in her plot, each of 0.01 m², for days 0 to 5. She asks
  for `GET /offers`, and commits to what's offered. (Here V was ripe after 60 days.)
- Right answer: an offer that's approved when she takes it, or none. README.md said that offers are "just the
  first varieties that would be approved in one of the gardener's plots".
- What it did: it offered V in that plot for day 0, and the commitment got 409 `too_many_crops`.

### For the owner to decide
These follow from NOTES.md or README.md, so they may be deliberate. I saw each, and each could hurt someone.
1. **Sown seed that's refused warns nobody.** Bo's commitment has flowered. Ann, 110 m away, tells the library
   that she sowed a relative on the same day as he did, and gets `would_cross`. Bo has no warning, and his
   harvest is accepted as not at risk. If her plants were registered as a planting, README.md has her remove that
   first. That takes away Bo's warning if it hasn't begun, and it stays away when she's refused. Should the refusal
   tell her to register the plants, or warn him?
2. **A removed crop doesn't count against a late commitment** (the open question in NOTES.md). Ann got
   `would_cross`, Bo removed his planting that had flowered, and she got 201 and a harvest that wasn't at risk.
3. **A crop that was cleared yesterday can't be registered** (400 for `clear_on`). So a neighbor who tells the
   library late, with true dates, can't warn the seed that it flowered beside.
4. **A neighbor can find a plot to within a house or two.** With 24 trial plots and plantings, each removed at
   once, I placed a committed plot to within 45 m. Its gardener was left with no warning or other sign. SPEC.md
   says that warnings never reveal coordinates. A librarian can also read them, by issuing the gardener a token.
5. **Days at risk hold in just one square.** After withdrawing warned seed, Ann was refused in her plot, but
   approved with the same dates in a new plot 1 m to the south, across the square's edge.
6. **A mistaken planting marks a neighbor's seed for good.** Bo left out his `variety_id`, though he grew Ann's
   own variety, and corrected that at once. Her warning stayed. Even after a librarian removes such a planting and
   her commitment, she's refused if she commits to that seed again.
7. **Once a librarian removes a harvested commitment, late plantings don't reach it.** One that overlapped its
   flowering raised no warning, and the harvest stayed accepted and not at risk.
