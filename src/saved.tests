import ./model
import ./season { Week }

const by_hand = """
  \{"season": \{
    "first_day": "2027-04-05",
    "cavern": \{"capacity": 100, "bands": [
      \{"from": 0, "max_added": 10, "max_withdrawn": 5},
      \{"from": 50, "max_added": 5, "max_withdrawn": 10}
    ]},
    "opening_stock": 45,
    "weeks": [\{"price": 20, "trial": 5}, \{"price": 30.5, "promise": 8, "closure": "injection"}]
  }}
  """

fn planned_file(season: Season) -> Text { encode_file(Work.new(season).planned()) }

fn schedule_in(file: Str) -> Text {
  json.parse(file).at("schedule").json().words().list().join("")
}

test "a file that's written by hand is read, and saved with its schedule" {
  weeks = [Week { price: 20, trial: 5 }, Week { price: 30.50, promise: 8, closure: :injection }]
  expect decode(by_hand) == model.two_bands(weeks, opening_stock: 45)
  expect schedule_in(planned_file(decode(by_hand)))
    == `{"status":"planned","profit":205.00,"weeks":[`
      + `{"week":1,"starts":"2027-04-05","opening":45,"added":5,"withdrawn":0,"closing":50},`
      + `{"week":2,"starts":"2027-04-12","opening":50,"added":0,"withdrawn":10,"closing":40}]}`
}

test "with no plan, the file says why and has no quantities" {
  written = schedule_in(planned_file(model.two_bands([Week { promise: 1 }])))
  expect written.starts_with(`{"status":"no_plan","reason":"Noplan:`)
  expect not written.contains("weeks")
}

test "a record is marked in its row, and the schedule adds the records up" {
  season = decode(by_hand.replace(`"trial": 5`, `"trial": 5, "promise": 2, "actual": 12`))
  expect schedule_in(planned_file(season))
    == `{"status":"planned","profit":65.00,"earned":-240.00,"short":2,"weeks":[`
      + `{"week":1,"starts":"2027-04-05","opening":45,"added":12,"withdrawn":0,"closing":57,`
      + `"recorded":true},`
      + `{"week":2,"starts":"2027-04-12","opening":57,"added":0,"withdrawn":10,"closing":47}]}`
}

test "with no plan, the schedule still adds the records up, even to nothing" {
  season = decode(by_hand.replace(`"trial": 5`, `"actual": 0`))
  expect schedule_in(planned_file(season))
    .ends_with(`atmost5canbedelivered.","earned":0.00,"short":0}`)
}

test "a season with no records is saved with no word of them" (seed: model.Seed) {
  file = planned_file(model.small_season(seed))
  expect not ["actual", "recorded", "earned", "short"].any(name => file.contains(name))
}

test "figures that break a rule are refused" {
  (right, wrong) = each(
    (`"promise": 8`, `"promise": -8`),
    (`"promise": 8`, `"promise": 8.5`),
    (`"price": 20`, `"price": 20.001`),
    (`"price": 20`, `"price": 1000000`),
    (`"weeks"`, `"injection_fee": -0.01, "weeks"`),
    (`"weeks"`, `"injection_fee": 0.125, "weeks"`),
    (`"weeks"`, `"injection_fee": 1000000, "weeks"`),
    (`"from": 0`, `"from": 1`),
    (`"from": 50`, `"from": 0`),
    (`"capacity": 100`, `"capacity": 44`),
    (`"capacity": 100`, `"capacity": 100001`),
    ("2027", "9999"),
  )
  expect decode(by_hand.replace(right, wrong)) fails json.Error { .. }
}

fn with_member(member: Str) -> Text { "{by_hand.trim_suffix("}")}, {member}}" }

test "sound figures are read, whatever the schedule beside them says" {
  schedule = each(
    `{"status": "planned", "profit": 1, "weeks": [{"week": 1, "added": -1}]}`,
    `{"status": "approved"}`,
    `{"status": "no_plan", "status": "planned", "note": "checked"}`,
    `[1e999]`,
    `"see mail"`,
    "null",
  )
  expect decode(with_member("\"schedule\": {schedule}")) == decode(by_hand)
}

test "any JSON will do as a schedule" (schedule: json.Sample) {
  expect decode(with_member("\"schedule\": {schedule.tree().json()}")) == decode(by_hand)
}

test "a name that's unknown is refused anywhere but in the schedule" {
  (file, name, place) = each(
    (with_member(`"promises": [8]`), "promises", ""),
    (with_member(`"schedule": {"note": 1}, "notes": 1`), "notes", ""),
    (by_hand.replace(`"opening_stock"`, `"opening"`), "opening", "season"),
    (by_hand.replace(`"capacity"`, `"capacty"`), "capacty", "season.cavern"),
    (by_hand.replace(`"from": 50`, `"from": 50, "to": 80`), "to", "season.cavern.bands[1]"),
    (by_hand.replace(`"promise"`, `"promised"`), "promised", "season.weeks[1]"),
    (with_member("\"{"ö".repeat(60)}\": 1"), "ö".repeat(50) + "...", ""),
  )
  _ = decode(file) catch UnknownName(unknown) {
    expect unknown == UnknownName { name, place }
    return
  }

  panic("it was read")
}

test "a name that's repeated is refused" {
  expect decode(by_hand.replace(`"promise": 8`, `"promise": 8, "promise": 0`)) fails json.Error {
    ..,
  }
}

test "a saved season reads back the same" (seed: model.Seed) {
  season = model.small_season(seed, has_records: each(false, true))
  expect decode(planned_file(season)) == season
  expect decode(encode_one_line(season)) == season
}
