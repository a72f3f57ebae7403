# Who Can Save This Seed

A seed library relies on home gardeners to grow fresh seed that stays true to its variety. This HTTP
service matches its varieties to gardens that have enough room, enough season and enough distance from
plants that would cross with them. It keeps its data in Postgres.

1. A librarian lists each **variety**, with what it needs and the age of its seed **stock**.
2. A gardener registers their **plots**, and the **plantings** that they grow there for the table.
3. The gardener is **offered** the varieties that they could safely renew, oldest stock first, and makes a
   **commitment** to grow one. The service approves it at once, if the rules allow.
4. If a new planting threatens a commitment, both gardeners get a **warning**. It says nothing of where the
   other lives.
5. The gardener reports the **harvest**. Once a librarian accepts it, the variety's stock is fresh again.

NOTES.md has the rules that must always hold, and the finer ones that this page leaves out.

## Running it
You need Stet, Postgres 14 or later, bash, curl and openssl. From the project's top, this builds the
server, starts it on an empty development database, and waits until it answers:

    stet build
    export LIBRARIAN_TOKEN=$(openssl rand -hex 16)
    DATA=$(mktemp -d) kit/bin/with-database tmp/main &
    SERVER=$!
    curl -s -w '\n' --retry 30 --retry-delay 1 --retry-connrefused 127.0.0.1:8080/healthz

Leave out DATA to keep one development database from run to run, or set DATABASE_URL to use your own. HOST
and PORT default to 127.0.0.1 and 8080. The ids below are those that an empty database gives.

The librarian adds a squash, and an account for a gardener named Ann:

    as() { curl -s -w '\n' -H "Authorization: Bearer $1" "127.0.0.1:8080$2" "${@:3}"; }
    as $LIBRARIAN_TOKEN /species --json '{"name": "Cucurbita pepo"}'
    as $LIBRARIAN_TOKEN /varieties --json '{"species_id": 1, "name": "Delicata",
      "stock_harvested_on": "2020-09-01", "needs": {"min_plants": 20, "area_per_plant_m2": 0.5,
      "days_to_first_flower": 50, "days_to_last_flower": 80, "days_to_maturity": 120, "isolation_m": 800}}'
    as $LIBRARIAN_TOKEN /accounts --json '{"name": "Ann", "role": "gardener"}'
    ANN=$(as $LIBRARIAN_TOKEN /accounts/2/token -X POST | cut -d'"' -f4)

Ann registers a plot and takes up the offer. Then she plans some other squash, and is warned:

    as $ANN /plots --json '{"name": "Back garden", "address": "12 Quince Lane", "latitude": 45.07,
      "longitude": 7.68, "area_m2": 40, "season": {"opens_on": "05-01", "closes_on": "09-30"}}'
    as $ANN /offers
    SOW=$(as $ANN /offers | grep -o '"sow_on":"[^"]*"')
    as $ANN /commitments --json '{"plot_id": 1, "variety_id": 1, '$SOW'}'
    as $ANN /plantings --json '{"plot_id": 1, "species_id": 1, "area_m2": 4, '$SOW',
      "clear_on": "2099-01-01"}'
    as $ANN /warnings

A harvest is reported from its ripe day on. So that you needn't wait, this cress is ripe on the day that
it's sown. Ann finds it among the varieties that nobody has taken, grows it, and reports 20 plants:

    as $LIBRARIAN_TOKEN /species --json '{"name": "Lepidium sativum"}'
    as $LIBRARIAN_TOKEN /varieties --json '{"species_id": 2, "name": "Cress",
      "stock_harvested_on": "2018-09-01", "needs": {"min_plants": 20, "area_per_plant_m2": 0.01,
      "days_to_first_flower": 0, "days_to_last_flower": 0, "days_to_maturity": 0, "isolation_m": 800}}'
    as $ANN /plots --json '{"name": "Greenhouse", "latitude": 45.07, "longitude": 7.68, "area_m2": 4,
      "season": {"opens_on": "01-01", "closes_on": "12-31"}}'
    as $ANN '/offers?taken=false'
    as $ANN /commitments --json '{"plot_id": 2, "variety_id": 2, "sow_on": "'$(date -u +%F)'"}'
    as $ANN /commitments/2/harvest --json '{"plants": 20}'

The librarian accepts it. The cress's stock is then dated today, so it's listed after the squash:

    as $LIBRARIAN_TOKEN '/harvests?status=pending'
    as $LIBRARIAN_TOKEN /harvests/1/decision --json '{"accept": true}'
    as $LIBRARIAN_TOKEN /varieties

Stop the server when you're done:

    kill $SERVER

## Routes
A caller sends their account's token as `Authorization: Bearer TOKEN`. Where a route is for a gardener, it
reaches only their own rows, and a librarian may garden too.

| Route | Who may call it | What it does |
|-|-|-|
| `GET`, `POST /accounts` | librarian | Lists or adds accounts |
| `POST /accounts/:id/token` | librarian | Gives an account a new token |
| `GET /species`, `GET /varieties` | any account | Lists the catalog |
| `POST /species`, `POST /varieties` | librarian | Adds to the catalog |
| `PATCH /varieties/:id` | librarian | Changes `name`, `needs` or `stock_harvested_on` |
| `GET`, `POST /plots`, `DELETE /plots/:id` | gardener | Lists, registers or removes plots |
| `POST /plantings` | gardener | Registers a planting |
| `GET /plantings`, `DELETE /plantings/:id` | gardener, librarian | Lists or removes plantings |
| `GET /offers` | gardener | Lists what the caller could renew |
| `POST /commitments` | gardener | Commits to a variety |
| `GET /commitments`, `DELETE /commitments/:id` | gardener, librarian | Lists or withdraws commitments |
| `GET /warnings` | both gardeners, librarian | Lists warnings, newest first |
| `POST /commitments/:id/harvest` | gardener | Reports or corrects a harvest |
| `GET /harvests` | gardener, librarian | Lists harvests, newest first |
| `POST /harvests/:id/decision` | librarian | Accepts or rejects a harvest |

A list has `items`, and a `next` to pass as `?after=` if there are more. `?limit=` is at most 100. A
write that's repeated with the same `idempotency-key` header is done once, apart from a new token.

### Accounts
An account's `role` is `gardener` or `librarian`. A new token ends the account's last one. Account 1 is the
first librarian, whose token is LIBRARIAN_TOKEN, so change that and restart instead.

### The catalog
A new name for a species, a variety or a plot gets 400 if it has nothing visible. A species that's listed
already gets 409 `name_taken`.

A variety's `stock_harvested_on` is the latest of the date that a librarian last gave and its accepted
harvests' `ripe_on`. Its `renewals` counts its commitments that are under way. On varieties and on offers,
`?taken=false` keeps those with no renewals, and `?taken=true` keeps the others.

### Plots and plantings
A plot's `address` is optional, and a plot can't be changed. A new one may have up to 2,500 m², so register
a field as several.

A planting's `variety_id`, `flowers_from` and `flowers_until` are optional, and the reply has the `warnings`
that it raised. Each planting shows its `gardener_id`. `?species_id=` and `?flowering_on=DATE` narrow the
list, so a librarian can find one that's in a neighbor's way. `?commitment_id=` narrows the warnings.

### Offers and commitments
An offer has the first safe sowing day, from today on, in each of the caller's plots, apart from any that
has its 500 crops.

A commitment's `sow_on` may be from 60 days before today to 365 days after, so long as the seed's ripe day
isn't before today. Any other day gets 400. `plants` defaults to the variety's minimum. A refusal is 409,
with the `code` `too_many_crops`, `too_few_plants`, `out_of_season`, `no_room` or `would_cross`, even for a
day that has passed.

A refusal saves nothing, so for seed that was sown before today its `error` advises registering the plants
as a planting. If the same plants are registered as one already, remove that before you commit, and register
it again if you're refused. If it has no `variety_id`, have a librarian remove it (see Limits).

A gardener can't withdraw a warned commitment from its ripe day on (409 `has_warning`), or one that has a
harvest (409 `has_harvest`). Nor can they remove its plot. A librarian may remove such a commitment, except
while its harvest is pending.

### Harvests
A report's `plants` is how many bore seed. The first report gets 201, and a correction gets 200 while the
harvest is pending. A refusal is 409, with `not_ripe` or `decided`. `?status=` (`pending`, `accepted` or
`rejected`) and `?variety_id=` narrow the list.

A decision's `accept` is true or false. Accepting can get 409, with `too_few_plants`, or with `at_risk`
unless `despite_warnings` is true. A new warning sends an accepted harvest back to `pending`.

## Limits

### Places and days
- Distance is between the points that plots are registered at, and not between their edges. A plot
  that's long and narrow, or a large one from before the limit of 2,500 m², can have plants much
  nearer to a neighbor than its point is.
- Neighbors are judged by the square of about 110 m that each plot lies in. So plots up to about 340 m
  beyond the required distance can be treated as too close, even if one gardener has both.
- With about 30 trial plots, a gardener can find the square that another's plot is in, unseen by them. In
  open country it may hold just one house.
- No route shows a librarian another's address or coordinates. But a librarian is trusted to hand out
  tokens, and could sign in with a gardener's new one. The gardener's own token then stops working.
- Nothing checks that a `sow_on` or a plot's place is true.
- Days are in UTC, so far to the east an offer's day may have passed.
- Every day from sowing to ripe seed has to be in season, so a biennial only fits a plot whose season
  is the whole year. A season from `03-01` to `02-28` falls a day short in a leap year.

### What can't be corrected
- It's the librarian's job to list each species once, in one spelling, and to list species that cross
  with each other as one. Crosses between "Fragaria x ananassa" and "Fragaria × ananassa" would be
  missed, as they would if two names differ by letters that look alike, such as a Latin and a Cyrillic "a".
  No route merges them, or two that an earlier release let differ by an invisible character.
- A wrong distance can't be corrected while its variety is being grown, nor can a rejected harvest's count.
- A crop that was cleared yesterday can't be registered with its true `clear_on`, which can't be before
  today. So it warns nobody, unless it's registered as cleared today.
- `despite_warnings` covers every warning that a harvest has as it's decided, even one that came after
  the librarian last looked.

### Removed crops
- A removed crop still counts against new commitments and offers, on the days that it had flowered,
  through the day of its removal. Nothing tells a gardener's mistake from real plants, so that goes for
  any planting that its gardener removes, and no route clears it afterward. So **have a librarian remove
  a planting** whose first flowering day has come, if it's a mistake, or if it's the same plants that you
  want to commit to and has no `variety_id`. One that a librarian removes from someone else's plot doesn't
  count, so they should leave real plants to their gardener. A librarian's own mistake takes another
  librarian.
- A removed crop's square is kept, even once its plot is gone, with no address, coordinates or gardener.
  Crops that an earlier release removed weren't kept, and don't count.
- Withdrawing a commitment on its sowing day leaves a planting, even if nothing was sown.
- A gardener may withdraw warned seed before it's ripe, and its warnings go too, but the days on which it
  had been at risk are kept. Their seed of that variety gets `would_cross` if it was sown before today and
  flowered on a day at risk, even if a librarian removed the planting. No route clears those days.
- Days at risk hold in one square, or in all of a gardener's plots once that plot is gone.
- A commitment that's been removed gets no late warnings. Its harvest keeps `at_risk` as it was, and
  goes on dating the stock, whatever a neighbor registers afterward.

### Load
- Offers can get 500 with 2,500 varieties and 20,000 or more nearby plantings of one species, for 20 plots.
- No quota counts removed crops. With 500,000 different removed relatives nearby that had flowered in the
  last 60 days, a commitment to seed that was sown 60 days ago often ran out of CPU time, and got 500.

## What's proved
The proofs cover decisions, given the request and the records that were loaded for it. Reading a request,
and loading and saving records, are only tested.

Here a relative is any crop listed under the same species, unless it's known to be the same variety.
Distance is between the centers of two plots' squares (see Limits), with a margin of 170 m to make up
for that.

- A commitment is approved exactly when all of these hold:
  - Its plot has under 500 crops that aren't over.
  - It has the minimum number of plants.
  - It's sown from 60 days ago to 365 days on, and isn't ripe before today.
  - Each day from sowing until it's ripe is in season, and has room for every plant.
  - No relative that's on record flowers at the same time, within either one's distance plus the margin.
    That a removed crop's days stay on record is only tested.
- Its flowering and ripe days are counted from the sowing day that was given.
- A day is in season exactly when the season has opened, and hasn't closed since.
- Judging by squares never hides a threat, and never makes one of a plot that's over 340 m beyond the
  distance. This relies on each plot being within 85 m of its square's center, which is checked as it runs.
- A new planting warns each commitment that it threatens once, and no others. It threatens a relative
  that's within the commitment's distance plus the margin, on just the days when both flower.
- A planting has room exactly when it overfills its plot on none of its days, past or future.
- A gardener is offered just the varieties that meet the conditions for a commitment in one of their
  plots, with the minimum number of plants, sown today or later. Each offer has the first such day in each
  plot, so no offer's day has passed in UTC. A page skips none and keeps their order, but putting the
  oldest stock first is only tested.
- A harvest is accepted exactly when the librarian says to, it has the variety's minimum number of
  plants, and it's either not marked at risk or accepted despite its warnings. A decision changes only its
  status. Marking it at risk isn't proved, but the database checks that.
- The rules for which crops to load leave out none on record that could change an approval, a warning or a
  day's room. That the SQL follows those rules is only tested.

The proofs of commitments leave out one more refusal, of seed that was sown before today and that its
gardener was warned of. That can't touch an offer, so one that's taken on the same day and the same
records is approved.

## What's checked as it runs
The server checks that each new plot is within 85 m of its square's center. The database checks that
again, with its own arithmetic. It doesn't use the server's queries, and refuses to commit:
- A commitment that could cross with another, or that a planting could pollinate. The same goes for a
  removed crop's days, but the database doesn't check that those were kept.
- A commitment with too few plants, a day out of season, or other dates or another distance than its
  variety's. Nor may it be sown over a day outside the last 60 and the coming 365, or have been ripe
  before yesterday, by the database's clock.
- A planting or a commitment that overfills its plot on any day, with all else that grows there. What
  a withdrawn commitment leaves behind may instead take over exactly that commitment's room.
- A planting that lacks a warning, with the right days, for a commitment that it threatens. Nor can
  such a warning be removed or shortened while both crops are there.
- Any change to a plot, a planting or a commitment, or to a variety's needs before its commitments
  are ripe.
- A new harvest that's already decided, has more plants than its commitment or another gardener,
  variety or ripe day, or is over a day early. Nor may it leave out that its commitment was warned.
- Accepting a harvest that has under its variety's minimum number of plants.
- A new warning that leaves its commitment's harvest accepted, or not at risk.
- A change to a harvest's gardener, variety or ripe day, or to its plants once it's decided. Nor can it
  stop being at risk, move to another commitment, or be pending without one.

A refusal there means a bug, so the request gets 500 and the log names the rule. Rows that were saved
before a rule was added aren't checked. If another program writes to the database, it has to be
serializable, or it could race past the checks on plantings' threats, warnings and removed crops.

## What's only tested
Tests check each of these, and no proof does.
- Coordinates are turned into the right meters, even at the poles and the date line, and a season's dates
  are read correctly.
- A species isn't listed twice with other case, spacing or invisible characters. A new name has something
  visible, and an account has one token.
- A new plot has at most 2,500 m², and square ones that touch are too close for relatives that need 100 m.
- A refused commitment is given the right reason, and sown seed's gardener is told to register it.
- A removed crop counts on just the days that it had flowered, unless a librarian cleared it as a mistake.
- Seed that its gardener was warned of is refused if they commit to it again. The days at risk are judged
  as a relative's would be, but keeping and finding them is only tested.
- The queries load the right crops, to the meter and the day, and the oldest stock first. An offer saves
  nothing, so the database's checks don't stand behind one.
- Approvals, refusals, offers and each reader's warnings agree with a slow model of the spec, in made-up
  neighborhoods around the world, as the days pass and crops are removed. Apart from some examples, that's
  all that checks who is shown a warning, what's left of one, and what a withdrawn commitment leaves behind.
- A variety's stock date and `renewals`, and what `?taken=` keeps, agree with the model too. SQL works
  those out. The model also covers reports, decisions, late warnings and who may remove a harvest's
  commitment.
- No route lets a gardener remove or change a warning on ripe seed. The database doesn't know who is
  asking, so it doesn't check that.
- Requests at the same time, even to two servers, can't get around a rule.
- Nothing that's sent to another gardener or a librarian depends on a plot's address or its place in its
  square, or on which square it's in or was in, beyond whether it's too close. How long a reply takes
  isn't compared.
- Gardeners can't read or change each other's plots, plantings, commitments or harvests, apart from raising
  a warning. A librarian can find and remove any planting.

To check all of this, run `stet prove --thorough` and then `stet test --thorough --scripts`.

## How long requests take
These were measured by hand, and no test holds the server to them. Stock dates and renewals are worked out
on each read, so they cost more as commitments pile up.

| With | Request | Time |
|-|-|-|
| 5,000 varieties of 100 species, and 40,000 plantings within 30 km | A page of offers for 20 plots | 0.5 s |
| | The same, if some variety needs 50 km | 1.1 s |
| | A commitment | 5 ms |
| | A planting | 2 ms |
| | 680 writes, from 16 callers at once | 1 s |
| 5,000 varieties, 100,000 commitments and 90,000 harvests | A page of varieties | 0.04 to 0.06 s |
| | The same, with `?taken=` | 0.11 s |
| | A page of offers | 0.11 s more |
| 2,000 harvests to send back | A late planting | 0.3 s |
| 30,000 past crops in a plot | Removing the plot | 1 s |
| 500 crops cleared from a plot on each of the last 60 days | Seed that was sown 60 days ago | 0.25 s |
| 100,000 different removed relatives nearby that flowered in the last 60 days | Seed that was sown 60 days ago | 0.2 s |
| | A page of offers | Hardly more |
