# Who Can Save This Seed

A seed library's HTTP service, on Postgres. A librarian lists varieties and what each needs.
Gardeners register plots and planting plans, are offered the varieties that they could safely renew,
and commit to some. Both sides are warned when a new planting threatens a commitment. A harvest that a
librarian accepts renews its variety's stock. NOTES.md has the rules.

## Running it
`stet build` writes tmp/main, which needs Postgres 14 or later. This runs it on a development
database. To use your own, set DATABASE_URL. HOST and PORT default to 127.0.0.1 and 8080.

    export LIBRARIAN_TOKEN=$(openssl rand -hex 16)
    kit/bin/with-database tmp/main &

Once it's listening, the librarian adds a variety and a gardener:

    as() { curl -s -w '\n' -H "Authorization: Bearer $1" "127.0.0.1:8080$2" "${@:3}"; }
    as $LIBRARIAN_TOKEN /species --json '{"name": "Cucurbita pepo"}'
    as $LIBRARIAN_TOKEN /varieties --json '{"species_id": 1, "name": "Delicata",
      "stock_harvested_on": "2020-09-01", "needs": {"min_plants": 20, "area_per_plant_m2": 0.5,
      "days_to_first_flower": 50, "days_to_last_flower": 80, "days_to_maturity": 120, "isolation_m": 800}}'
    as $LIBRARIAN_TOKEN /accounts --json '{"name": "Ann", "role": "gardener"}'
    ANN=$(as $LIBRARIAN_TOKEN /accounts/2/token -X POST | cut -d'"' -f4)

Ann registers a plot and takes up the offer. Then she plans some other squash, and is warned:

    as $ANN /plots --json '{"name": "Back garden", "address": "12 Quince Lane", "latitude": 45.07,
      "longitude": 7.68, "area_m2": 40, "season": {"opens_on": "05-01", "closes_on": "09-30"}}'
    as $ANN /offers
    SOW=$(as $ANN /offers | grep -o '"sow_on":"[^"]*"')
    as $ANN /commitments --json '{"plot_id": 1, "variety_id": 1, '$SOW'}'
    as $ANN /plantings --json '{"plot_id": 1, "species_id": 1, "area_m2": 4, '$SOW',
      "clear_on": "2099-01-01"}'
    as $ANN /warnings

A harvest is reported from its ripe day on. So that you needn't wait, this cress is ripe on the day that
it's sown. Ann finds it among the varieties that nobody has taken, grows it, and reports 20 plants:

    as $LIBRARIAN_TOKEN /species --json '{"name": "Lepidium sativum"}'
    as $LIBRARIAN_TOKEN /varieties --json '{"species_id": 2, "name": "Cress",
      "stock_harvested_on": "2018-09-01", "needs": {"min_plants": 20, "area_per_plant_m2": 0.01,
      "days_to_first_flower": 0, "days_to_last_flower": 0, "days_to_maturity": 0, "isolation_m": 800}}'
    as $ANN /plots --json '{"name": "Greenhouse", "latitude": 45.07, "longitude": 7.68, "area_m2": 4,
      "season": {"opens_on": "01-01", "closes_on": "12-31"}}'
    as $ANN '/offers?taken=false'
    as $ANN /commitments --json '{"plot_id": 2, "variety_id": 2, "sow_on": "'$(date -u +%F)'"}'
    as $ANN /commitments/2/harvest --json '{"plants": 20}'

The librarian accepts it. The cress's stock is then dated today, so it's listed after the squash:

    as $LIBRARIAN_TOKEN '/harvests?status=pending'
    as $LIBRARIAN_TOKEN /harvests/1/decision --json '{"accept": true}'
    as $LIBRARIAN_TOKEN /varieties

## Routes
| Route | Who | What |
|-|-|-|
| `GET`, `POST /accounts` | librarian | A `role` is `gardener` or `librarian` |
| `POST /accounts/:id/token` | librarian | A new token, which ends the last. Account 1's is LIBRARIAN_TOKEN, so change that and restart instead |
| `GET /species`, `GET /varieties` | any account | The catalog. A variety's `renewals` counts its commitments that are under way. `?taken=false` keeps those with none, and `?taken=true` the others |
| `POST /species`, `POST /varieties` | librarian | A `name` needs something visible, as a plot's does. A species that's listed already gets 409 `name_taken` |
| `PATCH /varieties/:id` | librarian | Changes `name`, `needs` or `stock_harvested_on`. The date that's shown is the latest of that and its accepted harvests' `ripe_on` |
| `GET`, `POST /plots`, `DELETE /plots/:id` | its gardener | `address` is optional. A new plot may have up to 2,500 m², so register a field as several |
| `POST /plantings` | its gardener | `variety_id`, `flowers_from` and `flowers_until` are optional. The reply has its `warnings` |
| `GET /plantings`, `DELETE /plantings/:id` | its gardener, librarian | Each has its `gardener_id`. `?species_id=` and `?flowering_on=DATE` narrow them, as to find one that's in a neighbor's way. If its gardener removes it, the days on which it had flowered still count (see Limits) |
| `GET /offers` | any account | Oldest stock first, with the first safe sowing day from today on in each of the caller's plots, apart from any that has its 500 crops. `?taken=` narrows them, as it does varieties |
| `POST /commitments` | its gardener | `sow_on` may be from 60 days before today to 365 days after, so long as the seed's ripe day isn't before today. Any other gets 400. `plants` defaults to the minimum. A refusal is 409, with the `code` `too_many_crops`, `too_few_plants`, `out_of_season`, `no_room` or `would_cross`, even for a day that has passed. It saves nothing, so for seed that was sown before today its `error` says to register the plants as a planting. If the same plants are registered as one already, remove that first, and register it again if you're refused. If it has no `variety_id`, have a librarian remove it (see Limits) |
| `GET /commitments`, `DELETE /commitments/:id` | its gardener, librarian | From its ripe day on, only a librarian may remove one that has a warning. Its gardener gets 409 `has_warning`, and its plot can't be removed either. The same goes for one that has a harvest (`has_harvest`), which even a librarian can't remove while that's pending |
| `GET /warnings` | both gardeners, librarian | Newest first. `?commitment_id=` narrows them |
| `POST /commitments/:id/harvest` | its gardener | `plants` is how many bore seed. The first report gets 201, and a correction 200 while it's pending. A refusal is 409, with `not_ripe` or `decided` |
| `GET /harvests` | its gardener, librarian | Newest first. `?status=` (`pending`, `accepted` or `rejected`) and `?variety_id=` narrow them |
| `POST /harvests/:id/decision` | librarian | `accept` is true or false. A refusal is 409, with `too_few_plants`, or `at_risk` unless `despite_warnings` is true. A new warning sends an accepted harvest back to `pending` |

A list has `items`, and a `next` to pass as `?after=` if there are more. `?limit=` is at most 100. A
write that's repeated with the same `idempotency-key` header is done once, apart from a new token.

## Limits
- Distance is between the points that plots are registered at, and not between their edges. A plot
  that's long and narrow, or a large one from before the limit of 2,500 m², can have plants much
  nearer to a neighbor than its point is.
- Neighbors are judged by the square of about 110 m that each plot lies in. So plots up to about 340 m
  beyond the required distance can be treated as too close, even if one gardener has both.
- With about 30 trial plots, a gardener can find the square that another's plot is in, unseen by them. In
  open country it may hold just one house.
- No route shows a librarian another's address or coordinates. But a librarian is trusted to hand out
  tokens, and could sign in with a gardener's new one. The gardener's own token then stops working.
- It's the librarian's job to list each species once, in one spelling, and to list species that cross
  with each other as one. Crosses between "Fragaria x ananassa" and "Fragaria × ananassa" would be
  missed, as they would if two names differ by letters that look alike, such as a Latin and a Cyrillic "a".
  No route merges them, or two that an earlier release let differ by an invisible character.
- Every day from sowing to ripe seed has to be in season, so a biennial only fits a plot whose season
  is the whole year. A season from `03-01` to `02-28` falls a day short in a leap year.
- Days are in UTC, so far to the east an offer's day may have passed.
- Offers can get 500 with 2,500 varieties and 20,000 or more nearby plantings of one species, for 20 plots.
- A crop that was cleared yesterday can't be registered with its true `clear_on`, which can't be before
  today. So it warns nobody, unless it's registered as cleared today.
- A wrong distance can't be corrected while its variety is being grown, nor can a rejected harvest's count.
- Withdrawing a commitment on its sowing day leaves a planting, even if nothing was sown.
- A commitment that's been removed gets no late warnings. Its harvest keeps `at_risk` as it was, and
  goes on dating the stock, whatever a neighbor registers afterward.
- A removed crop still counts against new commitments and offers, on the days that it had flowered,
  through the day of its removal. Nothing tells a gardener's mistake from real plants, so that goes for
  any planting that its gardener removes, and no route clears it afterward. So **have a librarian remove
  a planting** whose first flowering day has come, if it's a mistake, or if it's the same plants that you
  want to commit to and has no `variety_id`. One that a librarian removes from someone else's plot doesn't
  count, so they should leave real plants to their gardener. A librarian's own mistake takes another
  librarian.
- A removed crop's square is kept, even once its plot is gone, with no address, coordinates or gardener.
  Crops that an earlier release removed weren't kept, and don't count.
- A gardener may withdraw warned seed before it's ripe, and its warnings go too, but the days on which it
  had been at risk are kept. Their seed of that variety gets `would_cross` if it was sown before today and
  flowered on a day at risk, even if a librarian removed the planting. No route clears those days.
- Days at risk hold in one square, or in all of a gardener's plots once that plot is gone.
- Nothing checks that a `sow_on` or a plot's place is true.
- `despite_warnings` covers every warning that a harvest has as it's decided, even one that came after
  the librarian last looked.

## What's proved
The proofs cover decisions, given the request and the records that were loaded for it. Reading a request,
and loading and saving records, are only tested.

Here a relative is any crop listed under the same species, unless it's known to be the same variety.
Distance is between the centers of two plots' squares (see Limits), with a margin of 170 m to make up
for that.

- A commitment is approved exactly when all of these hold:
  - Its plot has under 500 crops that aren't over.
  - It has the minimum number of plants.
  - It's sown from 60 days ago to 365 days on, and isn't ripe before today.
  - Each day from sowing until it's ripe is in season, and has room for every plant.
  - No relative that's on record flowers at the same time, within either one's distance plus the margin.
    That a removed crop's days stay on record is only tested.
- Its flowering and ripe days are counted from the sowing day that was given.
- A day is in season exactly when the season has opened, and hasn't closed since.
- Judging by squares never hides a threat, and never makes one of a plot that's over 340 m beyond the
  distance. This relies on each plot being within 85 m of its square's center, which is checked as it runs.
- A new planting warns each commitment that it threatens once, and no others. It threatens a relative
  that's within the commitment's distance plus the margin, on just the days when both flower.
- A planting has room exactly when it overfills its plot on none of its days, past or future.
- A gardener is offered just the varieties that meet the conditions for a commitment in one of their
  plots, with the minimum number of plants, sown today or later. Each offer has the first such day in each
  plot, so no offer's day has passed in UTC. A page skips none and keeps their order, but putting the
  oldest stock first is only tested.
- A harvest is accepted exactly when the librarian says to, it has the variety's minimum number of
  plants, and it's either not marked at risk or accepted despite its warnings. A decision changes only its
  status. Marking it at risk isn't proved, but the database checks that.
- The rules for which crops to load leave out none on record that could change an approval, a warning or a
  day's room. That the SQL follows those rules is only tested.

The proofs of commitments leave out one more refusal, of seed that was sown before today and that its
gardener was warned of. That can't touch an offer, so one that's taken on the same day and the same
records is approved.

## What's checked as it runs
The server checks that each new plot is within 85 m of its square's center. The database checks that
again, with its own arithmetic. It doesn't use the server's queries, and refuses to commit:
- A commitment that could cross with another, or that a planting could pollinate. The same goes for a
  removed crop's days, but the database doesn't check that those were kept.
- A commitment with too few plants, a day out of season, or other dates or another distance than its
  variety's. Nor may it be sown over a day outside the last 60 and the coming 365, or have been ripe
  before yesterday, by the database's clock.
- A planting or a commitment that overfills its plot on any day, with all else that grows there. What
  a withdrawn commitment leaves behind may instead take over exactly that commitment's room.
- A planting that lacks a warning, with the right days, for a commitment that it threatens. Nor can
  such a warning be removed or shortened while both crops are there.
- Any change to a plot, a planting or a commitment, or to a variety's needs before its commitments
  are ripe.
- A new harvest that's already decided, has more plants than its commitment or another gardener,
  variety or ripe day, or is over a day early. Nor may it leave out that its commitment was warned.
- Accepting a harvest that has under its variety's minimum number of plants.
- A new warning that leaves its commitment's harvest accepted, or not at risk.
- A change to a harvest's gardener, variety or ripe day, or to its plants once it's decided. Nor can it
  stop being at risk, move to another commitment, or be pending without one.

A refusal there means a bug, so the request gets 500 and the log names the rule. Rows that were saved
before a rule was added aren't checked. If another program writes to the database, it has to be
serializable, or it could race past the checks on plantings' threats, warnings and removed crops.

## What's only tested
- Turning coordinates into meters, including at the poles and the date line, and reading a season's
  dates.
- That a species isn't listed twice with other case, spacing or invisible characters, that a new name has
  something visible, and that an account has one token.
- That a new plot has at most 2,500 m², and that square ones which touch are too close for relatives
  that need 100 m.
- Which reason a refused commitment is given, and that sown seed's gardener is told to register it.
- That a removed crop counts on just the days that it had flowered, whoever removes it and when.
- That seed which its gardener was warned of is refused if they commit to it again. The days at risk
  are judged as a relative's would be, but keeping and finding them is only tested.
- That the queries load the right crops, to the meter and the day, and the oldest stock first. An
  offer saves nothing, so the database's checks don't stand behind one.
- That approvals, refusals, offers and each reader's warnings agree with a slow model of the spec, in
  made-up neighborhoods around the world, as the days pass and crops are removed. That's all that
  checks who is shown a warning, what's left of one, and what a withdrawn commitment leaves behind,
  apart from some examples.
- A variety's stock date and `renewals`, and what `?taken=` keeps, since SQL works those out. They're
  compared with the model too, as are reports, decisions, late warnings and who may remove a
  harvest's commitment.
- That no route lets a gardener remove or change a warning on ripe seed. The database doesn't know who
  is asking, so it doesn't check that.
- That requests at the same time, even to two servers, can't get around a rule.
- That nothing sent to another gardener or a librarian depends on a plot's address or its place in its
  square, or on which square it's in or was in, beyond whether it's too close. How long a reply takes
  isn't compared.
- That gardeners can't read or change each other's plots, plantings, commitments or harvests, apart
  from raising a warning, and that a librarian can find and remove any planting.

With 5,000 varieties of 100 species and 40,000 plantings within 30 km, a page of offers for 20 plots
took 0.5 s, or 1.1 s if some variety needs 50 km. A commitment took about 5 ms and a planting 2 ms.
Sixteen callers at once made about 680 writes a second. Seed that was sown 60 days ago took 0.25 s, in a
plot where 500 crops had been cleared on each of those days.

Stock dates and renewals are worked out on each read. With 5,000 varieties, 100,000 commitments and
90,000 harvests, a page of varieties took 0.04 to 0.06 s, or 0.11 s with `?taken=`, and they added about
0.11 s to a page of offers. A late planting that sent 2,000 harvests back took 0.3 s.

No quota counts removed crops. Removing a plot with 30,000 past crops took 1 s. With 100,000 different
removed relatives nearby that had flowered in the last 60 days, seed that was sown 60 days ago took 0.2 s,
and offers hardly slowed. With 500,000, that commitment often ran out of CPU time, and got 500.
