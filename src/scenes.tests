// Helpers for the tests that run the real server beside an empty database, on a simulated network
// and clock. Each scene begins on 2027-03-01.
import json { Json }
import keys { FakeKeys }
import sql
import time
import server/db { Schema }
import server/scenarios { Reply, TestClient, as_user, kill, start, wait }
import server/test_db
import ./database
import ./main
import ./place

// ## The server and its days

const librarian_token: Str = "the librarian's token for tests"

// The test database accepts any client, so its password is empty.
pub fn server_keys() -> FakeKeys {
  FakeKeys.with_keys([("DATABASE_URL", "".bytes), ("LIBRARIAN_TOKEN", librarian_token.bytes)])
}

pub fn with_server(scene: fn()) { test_db.run(main.main, database.Migrations.steps, scene) }

// The server starts on an earlier release's tables, with these rows in them, and migrates those.
// The first release had 11 steps.
pub fn with_upgraded_server(stored: [Sql], steps_run: Int = 11, scene: fn()) {
  test_db.run(main.main, database.Migrations.steps[..steps_run], inserts: stored, scene)
}

// The place at 0° N, 0° E is this far along the x axis.
const equator_radius = 6_378_137

// Adds a plot there, whose season is the whole year. Its square's center is `off` by this many
// meters along each axis.
pub fn raft(
  area_m2: Int = 40,
  gardener_id: Int = 2,
  name: Str = "Raft",
  off: (Int, Int, Int) = (0, 0, 0),
) -> sql.Statement {
  """
    insert into plot (gardener_id, name, latitude, longitude, x, y, z, area_m2, opens_on, closes_on)
    values (
      {gardener_id}, {name}, 0, 0, {equator_radius + off.0}, {off.1}, {off.2}, {area_m2}::int,
      '01-01', '12-31')
    """
}

// Like `with_upgraded_server`, but Ann already has account 2 and a raft, which is plot 1.
pub fn with_anns_raft(
  stored: [Sql],
  area_m2: Int = 40,
  steps_run: Int = 11,
  scene: fn(TestClient),
) {
  account: Sql = "insert into account (name, role) values ('ann', 'gardener')"
  anns: List<Sql> = [account, raft(area_m2).as_sql()]
  with_upgraded_server(anns + stored, steps_run, () => scene(sign_in("ann", 2)))
}

// A scene begins on day 0.
pub fn day(number: Int) -> Text {
  "{time.Date { year: 2027, month: 3, day: 1 }.plus_days(number) else panic("that's a date")}"
}

// Time passes quickest while the server is off.
pub fn skip_to(date: Str) {
  noon = (time.Date.parse(date) else panic("that's a date")).start_of_day() + 12h
  kill()
  wait(noon - Clock.now())
  start([])
}

// ## Callers

pub fn with_token(name: Str, token: Str) -> TestClient {
  as_user(name).with_header("authorization", "Bearer {token}")
}

pub fn librarian() -> TestClient { with_token("librarian", librarian_token) }

// This hands out a new token, which ends the account's last.
pub fn sign_in(name: Str, account_id: Int) -> TestClient {
  with_token(name, librarian().post("/accounts/{account_id}/token", "").text_at("token"))
}

pub fn add_account(name: Str, role: Str) -> TestClient {
  body = json.object().put("name", name).put("role", role).finish()
  sign_in(name, added(librarian().post("/accounts", body)))
}

pub fn add_gardener(name: Str) -> TestClient { add_account(name, "gardener") }

// ## Requests and replies

// Returns the id of what a request has added.
pub fn added(reply: Reply) -> Int {
  expect reply.status() == 201
  reply.int_at("id")
}

pub fn refusal_code(reply: Reply) -> Text {
  expect reply.status() == 409
  reply.text_at("code")
}

pub fn remove(user: TestClient, path: Str) { expect user.delete(path).status() == 204 }

pub fn count(user: TestClient, list: Str) -> Int { user.get(list).int_at("items.size") }

// Returns a line for each of a list's items, which has these of its fields.
pub fn listed(user: TestClient, list: Str, fields: [Str]) -> List<Text> {
  page = user.get(list)
  List.filled_by(page.int_at("items.size"), i => {
    fields.map(field => page.json_at("items.{i}.{field}")).join(" ").replace(`"`, "")
  })
}

pub data ShownStock { date: Text, renewals: Int }

pub fn stock(variety_id: Int) -> ShownStock {
  varieties = json.parse(librarian().get("/varieties").body)
  for item in varieties.at("items").items() {
    if item.at("id").int() != variety_id { continue }
    return ShownStock {
      date: item.at("stock_harvested_on").text(),
      renewals: item.at("renewals").int(),
    }
  }

  panic("that variety is listed")
}

pub const advice_on_sown_seed: Str =
  "If these plants are in the ground, register them as a planting, so that neighbors are warned."

// ## The catalog

pub fn add_species(name: Str = "Cucurbita pepo") -> Int {
  added(librarian().post("/species", json.object().put("name", name).finish()))
}

// The days from a variety's sowing to its first flower, last flower and ripe seed. If it's sown on
// May 1, it flowers from June 20 to July 20 and is ripe on August 29.
const usual_days: (Int, Int, Int) = (50, 80, 120)

// The variety takes 10 square meters.
pub fn variety_body(
  species_id: Int,
  name: Str,
  isolation_m: Int = 800,
  stock_harvested_on: Str = "2020-09-01",
  days_to: (Int, Int, Int) = usual_days,
) -> Text {
  needs = json.object()
    .put("min_plants", 20)
    .put("area_per_plant_m2", 0.5)
    .put("days_to_first_flower", days_to.0)
    .put("days_to_last_flower", days_to.1)
    .put("days_to_maturity", days_to.2)
    .put("isolation_m", isolation_m)
  json.object()
    .put("species_id", species_id)
    .put("name", name)
    .put("stock_harvested_on", stock_harvested_on)
    .object("needs", needs)
    .finish()
}

pub fn add_variety(
  species_id: Int,
  name: Str,
  isolation_m: Int = 800,
  stock_harvested_on: Str = "2020-09-01",
  days_to: (Int, Int, Int) = usual_days,
) -> Int {
  body = variety_body(species_id, name, isolation_m, stock_harvested_on, days_to)
  added(librarian().post("/varieties", body))
}

// The variety flowers and is ripe on the day that it's sown.
pub fn add_quick_variety(species_id: Int, stock_harvested_on: Str = "2020-09-01") -> Int {
  add_variety(species_id, "Quick", stock_harvested_on: stock_harvested_on, days_to: (0, 0, 0))
}

// ## Plots

// Returns the latitude and longitude that are this far from where most scenes have their plots.
pub fn spot(north_m: Int = 0, east_m: Int = 0) -> (F64, F64) {
  (45.0004 + F64(north_m) / 111_132.0, 7.0002 + F64(east_m) / 78_847.0)
}

pub fn plot_body(
  at: (F64, F64) = spot(),
  area_m2: Int = 100,
  season: (Str, Str) = ("05-01", "09-30"),
  name: Str = "Back garden",
  address: Str = "12 Quince Lane",
) -> Text {
  json.object()
    .put("name", name)
    .put("address", address)
    .put("latitude", at.0)
    .put("longitude", at.1)
    .put("area_m2", area_m2)
    .object("season", json.object().put("opens_on", season.0).put("closes_on", season.1))
    .finish()
}

pub const all_year: (Str, Str) = ("01-01", "12-31")

// These plots lie on a line that runs north, and their season is from May 1 to September 30.
pub fn add_plot(gardener: TestClient, north_m: Int = 0, area_m2: Int = 100) -> Int {
  added(gardener.post("/plots", plot_body(spot(north_m), area_m2)))
}

// It has 40 square meters, and a season of the whole year.
pub fn add_plot_at(gardener: TestClient, latitude: F64) -> Int {
  added(gardener.post("/plots", plot_body((latitude, 7.0), 40, all_year)))
}

// The distance over a spherical earth, which is within 0.6% of the true one.
pub fn haversine(from: (F64, F64), to: (F64, F64)) -> F64 {
  (north, east) = ((to.0 - from.0).to_radians(), (to.1 - from.1).to_radians())
  h = (north / 2.0).sin().powi(2)
    + from.0.to_radians().cos() * to.0.to_radians().cos() * (east / 2.0).sin().powi(2)
  2.0 * 6_371_000.0 * h.sqrt().asin()
}

// Returns the smallest required distance at which the server would count two plots as too close.
pub fn least_isolation_between(plot_id: Int, other_id: Int) -> Int {
  squares = test_db.rows("select x, y, z from plot order by id").map(row => {
    row.map(axis => axis?.to_int() else panic("that's a number"))
  })

  (here, there) = (squares[plot_id - 1], squares[other_id - 1])
  squared = [0, 1, 2].sum(axis => (here[axis] - there[axis]).pow(2))
  (squared - 1).isqrt() + 1 - place.margin
}

// ## Crops and harvests

pub data Plan is Json {
  plot_id: Int,
  species_id: Int,
  variety_id: Int? = none,
  area_m2: F64 = 5,
  sow_on: Text = "2027-05-01",
  clear_on: Text = "2027-09-30",
  flowers_from: Text? = none,
  flowers_until: Text? = none,
}

pub fn plant(gardener: TestClient, plan: Plan) -> Reply {
  gardener.post("/plantings", json.encode(plan))
}

pub fn commit(
  gardener: TestClient,
  plot_id: Int,
  variety_id: Int,
  sow_on: Str = "2027-05-01",
  plants: Int? = none,
) -> Reply {
  var body =
    json.object().put("plot_id", plot_id).put("variety_id", variety_id).put("sow_on", sow_on)
  if plants is some(number) { body = body.put("plants", number) }
  gardener.post("/commitments", body.finish())
}

pub fn report(gardener: TestClient, commitment_id: Int, plants: Int) -> Reply {
  gardener.post(
    "/commitments/{commitment_id}/harvest",
    json.object().put("plants", plants).finish(),
  )
}

pub fn accept(harvest_id: Int, despite_warnings: Bool = false) -> Reply {
  var body = json.object().put("accept", true)
  if despite_warnings { body = body.put("despite_warnings", true) }
  librarian().post("/harvests/{harvest_id}/decision", body.finish())
}

pub fn reject(harvest_id: Int) -> Reply {
  librarian().post("/harvests/{harvest_id}/decision", `{"accept": false}`)
}

// ## Squash 800 m apart

// Commitment 1 is Ann's squash of variety 1 in plot 1, which flowers from June 20 to July 20. Bo's
// plan would threaten it.
pub data Neighbors { ann: TestClient, bo: TestClient, plan: Plan }

pub const ripe_day: Str = "2027-08-29"

pub fn neighbors(plants: Int? = none, plan_flowers_from: Text? = "2027-07-10") -> Neighbors {
  (ann, bo, squash) = (add_gardener("ann"), add_gardener("bo"), add_species())
  _ = added(commit(ann, add_plot(ann), add_variety(squash, "Delicata"), plants: plants))
  plot_id = add_plot(bo, north_m: 800)
  Neighbors { ann, bo, plan: Plan { plot_id, species_id: squash, flowers_from: plan_flowers_from } }
}

// For harvests. Ann has 24 plants where 20 are needed, and Bo's plan flowers all season.
pub fn neighbors_on(date: Str) -> Neighbors {
  scene = neighbors(plants: 24, plan_flowers_from: none)
  skip_to(date)
  scene
}

// ## Corn 111 m apart

pub const corn = 1
pub const anns_plot = 1
pub const bos_plot = 2

// Adds the species and the two plots, whose ids are above.
pub fn ann_and_bo() -> (TestClient, TestClient) {
  (ann, bo) = (add_gardener("ann"), add_gardener("bo"))
  _ = (add_species("Zea mays"), add_plot_at(ann, 46.0), add_plot_at(bo, 46.001))
  (ann, bo)
}

pub fn add_corn(name: Str, days_to: (Int, Int, Int) = (5, 15, 60)) -> Int {
  add_variety(corn, name, days_to: days_to)
}

// It has no variety, and its days are numbered as `day` has them.
pub fn other_corn(plot_id: Int, sown: Int, flowering: (Int, Int), cleared: Int) -> Plan {
  Plan {
    plot_id,
    species_id: corn,
    area_m2: 2,
    sow_on: day(sown),
    flowers_from: day(flowering.0),
    flowers_until: day(flowering.1),
    clear_on: day(cleared),
  }
}
