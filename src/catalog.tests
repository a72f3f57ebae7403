import json
import keys
import sql
import tasks
import unicode
import server/scenarios { Reply }
import ./scenes {
  add_gardener, add_species, add_variety, count, librarian, refusal_code, variety_body, with_server,
}

with scenarios, Keys, keys.KeyChecks = scenes.server_keys()

test "gardeners read the catalog, oldest stock first, and can't change it" {
  with_server(() => {
    (ann, squash) = (add_gardener("ann"), add_species())
    _ = add_variety(squash, "Cocozelle", stock_harvested_on: "2024-09-01")
    oldest = add_variety(squash, "Delicata", stock_harvested_on: "2019-09-01")
    expect ann.get("/species").text_at("items.0.name") == "Cucurbita pepo"
    expect ann.get("/varieties").int_at("items.0.id") == oldest
    expect ann.get("/varieties").int_at("items.0.needs.isolation_m") == 800

    expect ann.post("/species", `{"name": "Zea mays"}`).status() == 403
    expect ann.post("/varieties", variety_body(squash, "Acorn")).status() == 403
    expect ann.patch("/varieties/{oldest}", `{"name": "Acorn"}`).status() == 403
  })
}

test "a species or a variety is listed once" {
  with_server(() => {
    squash = add_species()
    again = librarian().post("/species", `{"name": " cucurbita  Pepo"}`)
    expect refusal_code(again) == "name_taken"
    _ = add_variety(squash, "Delicata")
    expect librarian().post("/varieties", variety_body(squash, "Delicata")).status() == 409
  })
}

test "a variety's name is unique in its species, just as it's typed" {
  with_server(() => {
    corn = add_species("Zea mays")
    (_, lower, _) = (add_variety(corn, "V"), add_variety(corn, "v"), add_variety(corn, "V "))
    for taken in [
      librarian().post("/varieties", variety_body(corn, "V")),
      librarian().patch("/varieties/{lower}", `{"name": "V"}`),
    ] {
      expect taken.status() == 409 and json.parse(taken.body).at("code").opt_text() is none
    }

    _ = add_variety(add_species(), "V")
  })
}

test "a species can't be listed again with a space left out" {
  with_server(() => {
    _ = add_species("Sweet corn")
    expect refusal_code(list_species_named("Sweetcorn")) == "name_taken"
  })
}

fn list_species_named(name: Str) -> Reply {
  librarian().post("/species", json.object().put("name", name).finish())
}

// Nothing, four kinds of space, and what text that's pasted from elsewhere can hide.
const gaps: List<Text> = ["", " ", "\t", "\u{a0}", "\u{2009}", "\u{ad}", "\u{200b}", "\u{feff}"]

test "a species is the same whatever its case and gaps, and only then" {
  with_server(() => {
    _ = add_species("Maïs doux")
    for letters in ["Maïsdoux", "MAI\u{308}SDOUX"].map(name => name.char_list()) {
      for at in 0..=letters.size {
        for gap in gaps {
          pieces = [letters[..at], letters[at..]].map(part => part.map(c => "{c}").join(""))
          expect refusal_code(list_species_named(pieces.join(gap))) == "name_taken"
        }
      }
    }

    for other in ["Maïs", "Mais doux", "Maïs doux 2", "Doux maïs"] { _ = add_species(other) }
  })
}

test "a species can't be listed again with a control character or a blank" {
  with_server(() => {
    _ = add_species("Cucurbita pepo")
    again = each("Cucurbita pepo\u{7f}", "Cucurbita\u{1} pepo", "Cucurbita\u{2800}pepo")
    expect refusal_code(list_species_named(again)) == "name_taken"
    _ = add_species("Cucurbita maxima")
  })
}

// Gives this name to a new species, variety and plot, and to variety 1 of species 1.
fn name_everything(name: Str) -> List<Reply> {
  [
    list_species_named(name),
    librarian().post("/varieties", variety_body(1, name)),
    librarian().post("/plots", scenes.plot_body(name: name)),
    librarian().patch("/varieties/1", json.object().put("name", name).finish()),
  ]
}

fn refuses_the_name(reply: Reply) -> Bool {
  reply.status() == 400
    and reply.text_at("field") == "name"
    and reply.text_at("error").ends_with("has nothing visible")
}

test "a new name needs something visible" {
  with_server(() => {
    _ = add_variety(add_species(), "Delicata")
    for reply in name_everything(each("   ", "\u{200b}")) { expect refuses_the_name(reply) }
  })
}

// These are letters, marks or symbols to Unicode, but they're drawn as nothing.
const blank_glyphs: Str =
  "\u{115f}\u{2800}\u{3164}\u{ffa0}\u{fffc}\u{13441}\u{13442}\u{16fe4}\u{1d159}"

// Of a long run of characters, this takes the first 40 and the last.
fn unseen_characters() -> List<Char> {
  var all = blank_glyphs.char_list()
  for property in ["Cc", "Cf", "Z", "White_Space", "Default_Ignorable_Code_Point"] {
    for ends in (unicode.property_ranges(property) else panic("Unicode has that")).chunks(2) {
      for code in ends[0]..=ends[1] {
        if code >= ends[0] + 40 and code < ends[1] { continue }
        all.push_unique(Char.of(u32(code)) else panic("that's a character"))
      }
    }
  }

  all
}

test "no character that can't be seen makes a new species, or a name of its own" {
  with_server(() => {
    _ = add_variety(add_species("Zea mays"), "Bloody Butcher")
    for c in unseen_characters() {
      expect refusal_code(list_species_named("{c}Z{c}ea{c}mays{c}")) == "name_taken"
      for reply in name_everything("{c} {c}") { expect refuses_the_name(reply) }
    }
  })
}

test "one visible character is enough for a name, and it's kept as it was typed" {
  with_server(() => {
    _ = add_variety(add_species(), "Delicata")
    name = " {each("a", "7", "×", "?", "瓜", "\u{2801}", "🌽")}\u{7f}"
    replies = name_everything(name)
    for reply in replies[..3] {
      expect reply.status() == 201 and reply.text_at("name") == name
    }

    expect replies[3].status() == 409  // The new variety has taken it.
  })
}

test "names that an earlier release stored stay usable" {
  stored: Sql = """
    insert into species (name, name_key)
      values ('   ', ''), ('Kale', 'kale'), ('Kale' || chr(127), 'kale' || chr(127));
    insert into variety values (default, 1, ' ', '2020-09-01', 20, 0.5, 50, 80, 120, 800)
    """
  plot = scenes.raft(gardener_id: 1, name: " ").as_sql()
  scenes.with_upgraded_server([stored, plot], () => {
    for species_id in 1..=3 { _ = add_variety(species_id, "Red") }
    for changes in [`{"needs": {"min_plants": 25}}`, `{"name": " "}`] {
      expect librarian().patch("/varieties/1", changes).text_at("name") == " "
    }

    for reply in name_everything("  ") { expect refuses_the_name(reply) }
    expect refusal_code(list_species_named("Kale\u{1}")) == "name_taken"
    expect count(librarian(), "/species") == 3
    expect librarian().get("/plots").text_at("items.0.name") == " "
    expect librarian().get("/offers").text_at("items.0.variety.name") == " "
    expect scenes.commit(librarian(), 1, 1).status() == 201
    expect librarian().patch("/varieties/1", `{"name": "Green"}`).status() == 200
  })
}

test "a species that an earlier release listed isn't listed again" {
  stored: List<Sql> = ["insert into species (name, name_key) values ('Sweet corn', 'sweet corn')"]
  scenes.with_upgraded_server(stored, () => {
    expect refusal_code(list_species_named(each("sweet corn", "Sweetcorn"))) == "name_taken"
  })
}

test "when a species is listed in several ways at once, only one is kept" {
  with_server(() => {
    names = ["Sweet corn", "Sweetcorn", "SWEET CORN"]
    statuses = tasks.map_index(3, i => list_species_named(names[i]).status())
    expect statuses.sorted() == [201, 409, 409]
  })
}

test "a variety that makes no sense is refused" {
  with_server(() => {
    squash = add_species()
    body = variety_body(squash, "Delicata")
    for (good, bad) in [
      (`"min_plants":20`, `"min_plants":0`),
      (`"area_per_plant_m2":0.5`, `"area_per_plant_m2":0`),
      (`"days_to_first_flower":50`, `"days_to_first_flower":81`),
      (`"days_to_maturity":120`, `"days_to_maturity":79`),
      (`"isolation_m":800`, `"isolation_m":0`),
      ("2020-09-01", "2027-03-02"),
      ("2020-09-01", "0020-09-01"),
    ] {
      expect librarian().post("/varieties", body.replace(good, bad)).status() == 400
    }

    expect librarian().post("/varieties", variety_body(squash + 1, "Delicata")).status() == 404
  })
}

test "a librarian records fresh stock and corrects a variety's needs" {
  with_server(() => {
    path = "/varieties/{add_variety(add_species(), "Delicata")}"
    changes = `{"stock_harvested_on": "2027-03-01", "needs": {"min_plants": 25}}`
    expect librarian().patch(path, changes).status() == 200
    listed = librarian().get("/varieties")
    expect listed.text_at("items.0.stock_harvested_on") == "2027-03-01"
    expect listed.int_at("items.0.needs.min_plants") == 25
    expect listed.int_at("items.0.needs.days_to_maturity") == 120

    expect librarian().patch(path, `{"needs": {"days_to_maturity": 10}}`).status() == 400
    expect librarian().patch(path, `{"stock_harvested_on": "2072-03-01"}`).status() == 400
    expect librarian().patch(path, `{"species_id": 2}`).status() == 400
  })
}
