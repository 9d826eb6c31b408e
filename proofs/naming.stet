// Restates `matches` a name at a time, which is how the builder follows them.

import ../shape { Definition, Shape }
import ../spec/document { Value }
import ../spec/matching { Hops, matches, matches_directly, mentions, refers_within }

pub spec fn matches_within(
  definitions: [Definition],
  shape: Shape,
  value: Value,
  hops: Int,
) -> Bool {
  decreases max(hops, 0)

  matches_directly(definitions, shape, value)
    or (hops > 0 and any via in definitions {
      mentions(shape, via.name) and matches_within(definitions, via.value, value, hops - 1)
    })
}

proof fn hops_agree(definitions: [Definition], shape: Shape, value: Value, hops: Int) {
  require hops >= 0
  decreases hops
  claim matches_within(definitions, shape, value, hops + 1)
    == (matches_directly(definitions, shape, value) or any last in definitions {
      refers_within(definitions, shape, last.name, hops)
        and matches_directly(definitions, last.value, value)
    })

  if hops > 0 {
    prove every via in definitions {
      matches_within(definitions, via.value, value, hops)
        == (matches_directly(definitions, via.value, value) or any last in definitions {
          refers_within(definitions, via.value, last.name, hops - 1)
            and matches_directly(definitions, last.value, value)
        })
    } by {
      hops_agree(definitions, via.value, value, hops - 1)
    }
  }
}

pub proof fn match_has_hops(definitions: [Definition], shape: Shape, value: Value) {
  claim matches(definitions, shape, value)
    == any hops: Hops { matches_within(definitions, shape, value, hops.count) }

  prove every hops: Hops {
    if matches_within(definitions, shape, value, hops.count) { matches(definitions, shape, value) }
  } by {
    if hops.count > 0 { hops_agree(definitions, shape, value, hops.count - 1) }
  }

  prove every last in definitions {
    every hops: Hops {
      if refers_within(definitions, shape, last.name, hops.count)
          and matches_directly(definitions, last.value, value) {
        matches_within(definitions, shape, value, Hops { count: max(hops.count, 0) + 1 }.count)
      }
    }
  } by {
    hops_agree(definitions, shape, value, max(hops.count, 0))
  }
}
