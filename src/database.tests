// Each rule is sent the writes at both sides of its limit, straight to the database, as a route
// with a bug might send them. Days are counted from 2027-05-01, when the plots' season opens.
import keys
import sql
import server/scenarios { TestClient }
import server/test_db
import ./place
import ./scenes {
  add_gardener, add_plot, add_species, add_variety, added, commit, plot_body, with_server,
}

with scenarios, Keys, keys.KeyChecks = scenes.server_keys()

// Sends the statements in one transaction. Returns "saved", or the name of the rule that it broke.
fn outcome(statements: [sql.Statement]) -> Text {
  with db.Pool = db.new_pool(), db.Db = test_db.of_scene() {
    db.transaction(tx => {
      for statement in statements { tx.execute(statement) }
    }) catch e {
      return "{e.log_tag()}"
    }
  }

  "saved"
}

// Ann has plot 1, and the library has two varieties of species 1.
const delicata = 1
const acorn = 2

fn set_up() -> TestClient {
  (ann, squash) = (add_gardener("ann"), add_species())
  _ = (add_variety(squash, "Delicata"), add_variety(squash, "Acorn"), add_plot(ann))
  ann
}

data Commitment {
  plot_id: Int = 1,
  variety_id: Int = delicata,
  plants: Int = 20,
  isolation_m: Int = 800,
  sown: Int = 0,
  days_to: (Int, Int, Int) = (50, 80, 120),  // its first flower, last flower and maturity
}

fn Commitment.insert(self) -> sql.Statement {
  """
    insert into commitment (
      gardener_id, plot_id, species_id, variety_id, plants, area_m2, isolation_m,
      sow_on, flowers_from, flowers_until, ripe_on)
    select 2, {@plot_id}, 1, {@variety_id}, {@plants}::int, {@plants}::int * 0.5,
      {@isolation_m}, sown, sown + {@days_to.0}::int, sown + {@days_to.1}::int, sown + {@days_to.2}::int
    from (select date '2027-05-01' + {@sown}::int as sown) sowing
    """
}

fn Commitment.send(self) -> Text { outcome([@insert()]) }

// It flowers for as long as it's in the ground.
data Planting {
  plot_id: Int = 1,
  species_id: Int = 1,
  variety_id: Int? = none,
  area_m2: Int = 1,
  days: (Int, Int),
}

fn Planting.insert(self) -> sql.Statement {
  """
    insert into planting (
      gardener_id, plot_id, species_id, variety_id, area_m2,
      sow_on, flowers_from, flowers_until, clear_on)
    select 2, {@plot_id}, {@species_id}, {@variety_id}, {@area_m2}::int, first, first, last, last
    from (
      select date '2027-05-01' + {@days.0}::int as first, date '2027-05-01' + {@days.1}::int as last
    ) days
    """
}

fn Planting.send(self) -> Text { outcome([@insert()]) }

// It's about the newest planting.
fn warning(commitment_id: Int, days: (Int, Int), variety_id: Int = delicata) -> sql.Statement {
  """
    insert into warning (commitment_id, planting_id, variety_id, at_risk_from, at_risk_until)
    select {commitment_id}, max(id), {variety_id},
      date '2027-05-01' + {days.0}::int, date '2027-05-01' + {days.1}::int
    from planting
    """
}

test "the database itself refuses an unsafe commitment" {
  with_server(() => {
    ann = set_up()
    _ = added(commit(ann, 1, delicata))
    near = Commitment { plot_id: add_plot(ann, north_m: 800), variety_id: acorn }
    far = Commitment { plot_id: add_plot(ann, north_m: -1_150), variety_id: acorn }

    expect near.send() == "relatives_are_kept_apart"
    expect Commitment { ..near, sown: 30 }.send() == "relatives_are_kept_apart"
    expect Commitment { ..far, plants: 19 }.send() == "commitment_meets_its_needs"
    expect Commitment { ..far, plants: 201 }.send() == "commitment_meets_its_needs"
    expect outcome(["update commitment set isolation_m = 1"]) == "commitment_never_changes"
    expect far.send() == "saved"
    expect Commitment { ..near, variety_id: delicata }.send() == "saved"
  })
}

test "the database refuses a commitment with other dates than its variety's" {
  with_server(() => {
    _ = set_up()
    for days_to in [(51, 80, 120), (50, 79, 120), (50, 80, 119)] {
      expect Commitment { days_to }.send() == "commitment_is_dated_from_its_sowing"
    }

    // This is day 11, and 365 days on is day 376. The database allows a day more at each end.
    scenes.skip_to("2027-05-12")
    expect Commitment { sown: 378 }.send() == "commitment_is_dated_from_its_sowing"
    for sown in [10, 377] { expect Commitment { sown }.send() == "saved" }

    // This is day 70, so 60 days back is day 10.
    scenes.skip_to("2027-07-10")
    expect Commitment { sown: 8 }.send() == "commitment_is_dated_from_its_sowing"
    expect Commitment { sown: 9 }.send() == "saved"
  })
}

test "the database refuses a commitment that was ripe over a day ago" {
  with_server(() => {
    _ = set_up()
    quick = Commitment { variety_id: scenes.add_quick_variety(1), days_to: (0, 0, 0) }
    scenes.skip_to("2027-05-12")
    expect Commitment { ..quick, sown: 9 }.send() == "commitment_is_dated_from_its_sowing"
    expect Commitment { ..quick, sown: 10 }.send() == "saved"
  })
}

test "the database refuses a commitment with any day out of season" {
  with_server(() => {
    ann = set_up()
    for sown in [-1, 33] {
      expect Commitment { sown }.send() == "commitment_is_in_season"
    }

    for sown in [0, 32] { expect Commitment { sown }.send() == "saved" }

    // This season runs over the new year, and only leaves out September 30, which is day 152.
    southern = plot_body(season: ("10-01", "09-29"))
    plot_id = added(ann.post("/plots", southern))
    for sown in [32, 100, 152] {
      expect Commitment { plot_id, sown }.send() == "commitment_is_in_season"
    }

    for sown in [31, 153] { expect Commitment { plot_id, sown }.send() == "saved" }
  })
}

test "the database refuses a crop that would overfill its plot on any day" {
  with_server(() => {
    ann = set_up()
    corn = Planting { species_id: add_species("Zea mays"), area_m2: 60, days: (-9, 0) }
    for days in [(-9, 0), (1, 9), (121, 130)] { expect Planting { ..corn, days }.send() == "saved" }
    expect Commitment { plants: 81 }.send() == "commitment_has_room"
    expect Commitment { plants: 80 }.send() == "saved"
    expect Commitment {}.send() == "commitment_has_room"

    for days in [(-20, 0), (9, 20), (-999, 9_999)] {
      expect Planting { ..corn, area_m2: 1, days }.send() == "planting_has_or_inherits_room"
    }

    expect Planting { ..corn, days: (10, 120) }.send() == "saved"
    expect Commitment { plot_id: add_plot(ann) }.send() == "saved"
    expect outcome(["update planting set area_m2 = 99"]) == "planting_never_changes"
  })
}

// The planting that commitment 1 would leave behind, with some more room, or under another id.
fn leftover(more_m2: Int = 0, more_days: (Int, Int) = (0, 0), id: Int = 1) -> sql.Statement {
  """
    insert into planting (
      withdrawn_commitment_id, gardener_id, plot_id, species_id, variety_id, area_m2,
      sow_on, flowers_from, flowers_until, clear_on)
    select {id}, gardener_id, plot_id, species_id, variety_id, area_m2 + {more_m2}::int,
      sow_on - {more_days.0}::int, flowers_from, flowers_until, ripe_on + {more_days.1}::int
    from commitment where id = 1
    """
}

test "the database lets a planting take over just the room of a commitment that goes" {
  with_server(() => {
    _ = added(commit(set_up(), 1, delicata))
    withdrawal: sql.Statement = "delete from commitment"
    for other in [
      leftover(more_m2: 1),
      leftover(more_days: (1, 0)),
      leftover(more_days: (0, 1)),
      leftover(id: 2),
    ] {
      expect outcome([other, withdrawal]) == "planting_matches_its_commitment"
    }

    expect outcome([leftover()]) == "planting_has_or_inherits_room"
    expect outcome([leftover(), leftover(), withdrawal]) == "planting_has_or_inherits_room"
    expect outcome([leftover(), withdrawal]) == "saved"
  })
}

test "the database refuses a commitment that a planting could pollinate" {
  with_server(() => {
    ann = set_up()
    (near, far) = (add_plot(ann, north_m: 800), add_plot(ann, north_m: -1_150))
    for harmless in [
      Planting { plot_id: near, days: (0, 49) },
      Planting { plot_id: near, days: (82, 99) },
      Planting { plot_id: near, days: (0, 99), variety_id: delicata },
      Planting { plot_id: near, days: (0, 99), species_id: add_species("Zea mays") },
      Planting { plot_id: far, days: (0, 99) },
    ] {
      expect harmless.send() == "saved"
    }

    for unsafe in [Commitment { variety_id: acorn }, Commitment { sown: 2 }] {
      expect unsafe.send() == "commitment_is_not_threatened"
    }

    expect Planting { plot_id: near, days: (0, 50) }.send() == "saved"
    expect Commitment {}.send() == "commitment_is_not_threatened"
    expect Commitment { sown: 1 }.send() == "saved"
  })
}

// It was in plot 1.
data RemovedCrop {
  species_id: Int = 1,
  variety_id: Int? = none,
  isolation_m: Int? = none,
  days: (Int, Int) = (0, 99),
}

fn RemovedCrop.insert(self) -> sql.Statement {
  """
    insert into removed_crop (
      species_id, variety_id, isolation_m, flowers_from, flowers_until, x, y, z)
    select {@species_id}, {@variety_id}, {@isolation_m}::int,
      date '2027-05-01' + {@days.0}::int, date '2027-05-01' + {@days.1}::int, x, y, z
    from plot where id = 1
    """
}

test "the database refuses a commitment that a removed relative flowered beside" {
  with_server(() => {
    ann = set_up()
    far = Commitment { plot_id: add_plot(ann, north_m: 1_150) }
    for harmless in [
      RemovedCrop { days: (0, 49) },
      RemovedCrop { days: (81, 99) },
      RemovedCrop { variety_id: delicata },
      RemovedCrop { species_id: add_species("Zea mays") },
    ] {
      expect outcome([harmless.insert()]) == "saved"
    }

    for (relative, seed) in [
      (RemovedCrop { days: (0, 50) }, Commitment {}),
      (RemovedCrop { days: (80, 99), variety_id: acorn }, Commitment {}),
      (RemovedCrop { variety_id: acorn, isolation_m: 1_150 }, far),
    ] {
      expect outcome([relative.insert(), seed.insert()]) == "commitment_is_clear_of_removed_crops"
    }

    expect Commitment {}.send() == "saved"
  })
}

test "the database refuses a planting unless each commitment that it threatens is warned" {
  with_server(() => {
    ann = set_up()
    _ = (added(commit(ann, 1, delicata)), added(commit(ann, 1, delicata, "2027-05-11")))
    plot_id = add_plot(ann, north_m: 800)
    planting = Planting { plot_id, days: (70, 85) }.insert()
    (first, second) = (warning(1, (70, 80)), warning(2, (70, 85)))
    incomplete: List<List<sql.Statement>> = [
      [planting],
      [planting, first],
      [planting, second],
      [planting, first, warning(2, (71, 85))],
      [planting, first, warning(2, (70, 84))],
      [planting, first, warning(2, (70, 85), variety_id: acorn)],
    ]
    for statements in incomplete { expect outcome(statements) == "planting_has_its_warnings" }

    expect outcome([planting, first, second]) == "saved"
    expect outcome([planting]) == "planting_has_its_warnings"
    expect Planting { plot_id, days: (91, 99) }.send() == "saved"
  })
}

test "the database keeps a warning until one of its crops is removed" {
  with_server(() => {
    ann = set_up()
    _ = added(commit(ann, 1, delicata))
    expect outcome([Planting { days: (0, 99) }.insert(), warning(1, (50, 80))]) == "saved"
    changes: List<sql.Statement> = [
      "delete from warning",
      "update warning set planting_id = null",
      "update warning set at_risk_until = at_risk_from",
    ]
    for change in changes {
      expect outcome([change]) == "warning_lasts_as_long_as_its_threat"
    }

    removal: sql.Statement = if each(true, false) {
      "delete from planting"
    } else {
      "delete from commitment"
    }

    expect outcome(["delete from warning", removal]) == "saved"
  })
}

test "the database refuses a plot that's outside its square, or is changed" {
  with_server(() => {
    _ = set_up()
    for off in [(place.blur + 1, 0, 0), (0, place.blur, 1), (1, 0, -place.blur)] {
      expect outcome([scenes.raft(off: off)]) == "plot_lies_in_its_square"
    }

    expect outcome([scenes.raft(off: (0, place.blur, 0))]) == "saved"
    expect outcome(["update plot set area_m2 = 1"]) == "plot_never_changes"
  })
}

test "the database has the server's margin, to the meter" {
  with_server(() => {
    ann = set_up()
    plot_id = add_plot(ann, north_m: 1_000)
    reach = scenes.least_isolation_between(1, plot_id)
    just_short = add_variety(1, "Just short", reach - 1)
    just_enough = add_variety(1, "Just enough", reach)
    (neighbor, rule) = each(
      (Commitment { variety_id: acorn }.insert(), "relatives_are_kept_apart"),
      (Planting { days: (0, 99) }.insert(), "commitment_is_not_threatened"),
      (RemovedCrop {}.insert(), "commitment_is_clear_of_removed_crops"),
    )
    expect outcome([neighbor]) == "saved"
    expect Commitment { plot_id, variety_id: just_enough, isolation_m: reach }.send() == rule
    expect Commitment { plot_id, variety_id: just_short, isolation_m: reach - 1 }.send() == "saved"
  })
}

test "the database keeps a variety's needs until its commitments are ripe" {
  with_server(() => {
    _ = added(commit(set_up(), 1, delicata))
    changes: List<sql.Statement> = [
      "update variety set min_plants = 21",
      "update variety set area_per_plant_m2 = 1",
      "update variety set days_to_first_flower = 49",
      "update variety set days_to_last_flower = 81",
      "update variety set days_to_maturity = 121",
      "update variety set isolation_m = 801",
    ]
    scenes.skip_to("2027-08-28")
    for change in changes {
      expect outcome([change]) == "variety_keeps_its_needs_while_in_use"
    }

    scenes.skip_to("2027-08-29")
    expect outcome(changes) == "saved"

    _ = add_species("Zea mays")
    expect outcome(["update variety set species_id = 2"]) == "variety_keeps_its_needs_while_in_use"
  })
}

// Commitment 1 has 20 plants, and is ripe on day 120.
data Harvest {
  gardener_id: Int = 2,
  variety_id: Int = delicata,
  plants: Int = 20,
  ripe: Int = 120,
  at_risk: Bool = false,
  status: Text = "pending",
}

fn Harvest.send(self) -> Text {
  outcome([
    """
      insert into harvest (commitment_id, gardener_id, variety_id, plants, ripe_on, at_risk, status)
      values (1, {@gardener_id}, {@variety_id}, {@plants}::int,
        date '2027-05-01' + {@ripe}::int, {@at_risk}, {@status})
      """,
  ])
}

test "the database refuses a harvest that isn't its ripe commitment's, or starts out decided" {
  with_server(() => {
    _ = added(commit(set_up(), 1, delicata))
    scenes.skip_to("2027-08-27")
    expect Harvest {}.send() == "harvest_matches_its_commitment"

    scenes.skip_to("2027-08-28")
    for wrong in [
      Harvest { gardener_id: 1 },
      Harvest { variety_id: acorn },
      Harvest { plants: 21 },
      Harvest { ripe: 119 },
      Harvest { status: "accepted" },
    ] {
      expect wrong.send() == "harvest_matches_its_commitment"
    }

    expect Harvest {}.send() == "saved"
  })
}

test "the database keeps a harvest's record, and accepts it only with enough plants" {
  with_server(() => {
    ann = set_up()
    _ = (added(commit(ann, 1, delicata)), added(commit(ann, 1, delicata)))
    scenes.skip_to("2027-08-29")
    expect Harvest { plants: 19, at_risk: true }.send() == "saved"
    acceptance: sql.Statement = "update harvest set status = 'accepted'"
    removal: sql.Statement = "delete from commitment"
    expect outcome([acceptance]) == "accepted_harvest_has_enough_plants"
    expect outcome([removal]) == "harvest_keeps_its_record"
    expect outcome(["update harvest set plants = 20", acceptance]) == "saved"

    changes: List<sql.Statement> = [
      "update harvest set gardener_id = 1",
      "update harvest set variety_id = 2",
      "update harvest set commitment_id = 2",
      "update harvest set ripe_on = ripe_on + 1",
      "update harvest set at_risk = false",
      "update harvest set plants = 19",
    ]
    for change in changes { expect outcome([change]) == "harvest_keeps_its_record" }

    expect outcome(["update variety set min_plants = 21", removal]) == "saved"
    expect outcome(["update harvest set status = 'pending'"]) == "harvest_keeps_its_record"
  })
}

test "the database refuses a harvest that hides a warning, or stays accepted after a new one" {
  with_server(() => {
    _ = added(commit(set_up(), 1, delicata))
    scenes.skip_to("2027-08-29")
    (planting, warned) = (Planting { days: (0, 99) }.insert(), warning(1, (50, 80)))
    if each(true, false) {
      expect outcome([planting, warned]) == "saved"
      expect Harvest {}.send() == "harvest_shows_its_warnings"
      expect Harvest { at_risk: true }.send() == "saved"
    } else {
      expect Harvest {}.send() == "saved"
      expect outcome([planting, warned]) == "warning_reopens_its_harvest"
      expect outcome([planting, warned, "update harvest set at_risk = true"]) == "saved"
    }

    expect outcome(["update harvest set status = 'accepted'"]) == "saved"
    expect outcome([planting, warned]) == "warning_reopens_its_harvest"
    expect outcome([planting, warned, "update harvest set status = 'pending'"]) == "saved"
  })
}
