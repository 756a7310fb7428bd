import ./fixtures { autumn_policy, minute, usual_rules }
import ./timeline { Span }

// Each place is at the position of its FIPS code, from 00 to 78. A dash is a code that has none.
const by_fips_code = """
  -  AL AK -  AZ AR CA -  CO CT
  DE DC FL GA -  HI ID IL IN IA
  KS KY LA ME MD MA MI MN MS MO
  MT NE NV NH NJ NM NY NC ND OH
  OK OR PA -  RI SC SD TN TX UT
  VT VA -  WA WV WI WY -  -  -
  AS -  -  -  -  -  GU -  -  MP
  -  -  PR -  -  -  -  -  VI
  """

const some_file = `{"as_of": "2026-10-05T09:00", "orders": [ORDER], "policies": [POLICY],`
  + `"rules": {"notice_days": 10, "mailing_days": 2, "reinstatement_days": 30, "no_gap_days": 5,`
  + `"returned_checks": "never_paid"}}`

const some_order =
  `{"name": "", "state": "STATE", "areas": [AREAS], "from": "2026-09-23", "through": "2026-11-22"}`

const some_policy = `{"address": {"state": "STATE", "county": "COUNTY", "zip": "33901"},`
  + `"number": "", "term": {"from": "2026-01-01T00:01", "until": "2027-01-01T00:01"},`
  + `"installments": []}`

fn accepts(order: Str = "", policy: Str = "") -> Bool {
  _ = CaseFile.parse(some_file.replace("ORDER", order).replace("POLICY", policy)) catch _ {
    return false
  }

  true
}

fn accepts_order(state: Str, areas: Str) -> Bool {
  accepts(order: some_order.replace("STATE", state).replace("AREAS", areas))
}

fn accepts_address(state: Str, county: Str) -> Bool {
  accepts(policy: some_policy.replace("STATE", state).replace("COUNTY", county))
}

test "of all pairs of letters and county prefixes, just the real ones are accepted" {
  places = by_fips_code.words().list()
  expect places.count(place => place != "-") == 50 + 1 + 5

  letters = "ABCDEFGHIJKLMNOPQRSTUVWXYZ".char_list()
  for state in letters.flat_map(first => letters.map(second => "{first}{second}")) {
    code = places.find(state)
    expect (state, accepts_order(state, `"statewide"`)) == (state, code is not none)

    for prefix in 0..100 {
      county = "{prefix.zero_pad(2)}071"
      is_real = code == prefix
      areas = `{"zip": "33901"}, {"county": "COUNTY"}, "statewide"`.replace("COUNTY", county)
      expect (state, county, accepts_address(state, county), accepts_order(state, areas))
        == (state, county, is_real, is_real)
    }
  }
}

test "a county's last three digits, and a ZIP code, are checked for form alone" {
  expect accepts_address("FL", each("12000", "12999"))
  expect accepts_order("FL", `{"zip": "99501"}`)
}

// An entry is a policy's number, and the minutes in which its term begins and ends.
fn refusal_of(entries: [(Str, Int, Int)]) -> RefusedPolicy? {
  policies = entries.map(((number, from, until)) => Policy {
    ..autumn_policy([], []),
    number,
    term: Span { from: Minute(from), until: Minute(until) },
  })

  file = CaseFile { as_of: minute("10-05T09:00"), rules: usual_rules, orders: [], policies }
  _ = file.assess() catch refused { return refused }
  none
}

test "terms under one number may not share a minute, wherever they're listed" {
  (from, until) = each((10, 20), (0, 11), (19, 30), (12, 13), (0, 30))
  var entries: List<(Str, Int, Int)> = [("HO-1", 10, 20), ("HO-2", 5, 15), ("HO-1", 40, 50)]
  entries.insert(each(0..4), ("HO-1", from, until))
  expect refusal_of(entries) == RefusedPolicy { number: "HO-1", refusal: :listed_twice }
}

test "terms may touch, and numbers have to be exactly the same" {
  expect refusal_of([("HO-1", 10, 20), ("HO-1", 20, 30), ("HO-1", 0, 10)]) is none
  expect refusal_of([("HO-1", 10, 20), (each("ho-1", "HO-1 ", "HO1", ""), 10, 20)]) is none
}
