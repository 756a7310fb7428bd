// A catastrophe team's file: the insurer's rules, the emergency orders and the policies to assess.
import json { Json }
import ./calendar { Minute }
import ./coverage { Assessment, Refusal, assess }
import ./moratorium { Order }
import ./policy { Policy, Rules }

pub data CaseFile { as_of: Minute, rules: Rules, orders: List<Order>, policies: List<Policy> }

CaseFile is Json

pub data RefusedPolicy { number: Text, refusal: Refusal }

pub RefusedPolicy is Shown {
  fn text(self) -> Text { "policy {@number}: {@refusal}" }
}

// An unknown field is refused, since a misspelled "payments" would cancel a policy that was paid.
pub fn CaseFile.parse(source: [u8]) -> CaseFile fails json.Error {
  json.decode_strict<CaseFile>(source)
}

pub fn CaseFile.assess(self) -> List<Assessment> fails RefusedPolicy {
  // Each policy gets its own assessment, in order, under the file's rules and all of its orders.
  claim if succeeds {
    result.size == @policies.size and every i, policy in @policies {
      assess(policy, @rules, @orders, @as_of) returns assessment and result[i] == assessment
    }
  }

  // No moment of a policy gets two answers.
  claim if succeeds {
    every i, one in result {
      every j, other in result {
        every at: Minute {
          if one.policy == other.policy
              and one.timeline.term.contains(at)
              and other.timeline.term.contains(at) {
            i == j
          }
        }
      }
    }
  }

  // A file is only refused if one of its policies is, or is listed twice.
  claim if fails {
    has_overlap(@policies)
      or any policy in @policies { assess(policy, @rules, @orders, @as_of) fails _ }
  }

  if find_listed_twice(@policies) is some(number) {
    fail RefusedPolicy { number, refusal: :listed_twice }
  }

  @policies.map(policy => {
    assess(policy, @rules, @orders, @as_of) catch refusal {
      fail RefusedPolicy { number: policy.number, refusal }
    }
  })
}

spec fn overlap(one: Policy, other: Policy) -> Bool {
  one.number == other.number
    and one.term.from < other.term.until
    and other.term.from < one.term.until
}

spec fn has_overlap(policies: [Policy]) -> Bool {
  any i, one in policies {
    any j, other in policies { i != j and overlap(one, other) }
  }
}

// Returns a number that has overlapping terms, if there is one. In order of their starts, each term
// only has to be compared with the last one for its number.
fn find_listed_twice(policies: [Policy]) -> Text? {
  claim (result is not none) == has_overlap(policies)
  claim if result is some(number) {
    any i, one in policies {
      any j, other in policies { i != j and overlap(one, other) and one.number == number }
    }
  }

  positions = List.filled_by(policies.size, i => i).sorted_by(i => policies[i].term.from)
  var ends = Map<Text, Minute>()
  for done, i in positions {
    invariant every k in 0..done {
      ends.get(policies[positions[k]].number) is some(end)
        and policies[positions[k]].term.until <= end
    }

    invariant every number, end in ends {
      any k in 0..done {
        policies[positions[k]].number == number and policies[positions[k]].term.until == end
      }
    }

    invariant every later in 0..done {
      every earlier in 0..later {
        not overlap(policies[positions[earlier]], policies[positions[later]])
      }
    }

    policy = policies[i]
    if ends.get(policy.number) is some(end) and policy.term.from < end { return policy.number }
    ends[policy.number] = policy.term.until
  }

  none
}
