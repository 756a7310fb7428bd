// A catastrophe team's file: the insurer's rules, the emergency orders and the policies to assess.
import json { Json }
import ./calendar { Minute }
import ./coverage { Assessment, Refusal, assess }
import ./moratorium { Order }
import ./policy { Policy, Rules }

pub data CaseFile { as_of: Minute, rules: Rules, orders: List<Order>, policies: List<Policy> }

CaseFile is Json

pub data RefusedPolicy { number: Text, refusal: Refusal }

pub RefusedPolicy is Shown {
  fn text(self) -> Text { "policy {@number}: {@refusal}" }
}

// An unknown field is refused, since a misspelled "payments" would cancel a policy that was paid.
pub fn CaseFile.parse(source: [u8]) -> CaseFile fails json.Error {
  json.decode_strict<CaseFile>(source)
}

pub fn CaseFile.assess(self) -> List<Assessment> fails RefusedPolicy {
  // Each policy gets its own assessment, in order, under the file's rules and all of its orders.
  claim if succeeds {
    result.size == @policies.size and every i, policy in @policies {
      assess(policy, @rules, @orders, @as_of) returns assessment and result[i] == assessment
    }
  }

  // No moment of a policy gets two answers.
  claim if succeeds {
    every i, one in result {
      every j, other in result {
        every at: Minute {
          if one.policy == other.policy
              and one.timeline.term.contains(at)
              and other.timeline.term.contains(at) {
            i == j
          }
        }
      }
    }
  }

  // A file is only refused if one of its policies is.
  claim if fails {
    any policy in @policies { assess(policy, @rules, @orders, @as_of) fails _ }
  }

  @policies.map(policy => {
    assess(policy, @rules, @orders, @as_of) catch refusal {
      fail RefusedPolicy { number: policy.number, refusal }
    }
  })
}
