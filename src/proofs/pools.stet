// The terms and lemmas for the proof that pools lose what their assets would.
part of pools

// With no issuer, the millionths of a class that a scenario leaves. With one, the change to that
// for the issuer's own loss.
pub spec fn share_kept(scenario: Scenario, issuer: Text?, class: Str) -> Int {
  class_loss = scenario.class_losses.get(class) else return 0
  name = issuer else return whole - class_loss.units
  min(0, class_loss.units - (scenario.issuer_losses.get(name) else 0).units)
}

pub spec fn kept_of_pool(pool: Pool, scenario: Scenario, issuer: Text?, day: Date?) -> Int {
  pool.entry_list()
    .sum(entry => grains_by(entry.value.parcels, day) * share_kept(scenario, issuer, entry.key))
}

pub spec fn kept_of_assets(
  exposures: [Exposure],
  scenario: Scenario,
  issuer: Text?,
  day: Date?,
) -> Int {
  exposures.sum(exposure => if issuer is none or issuer == exposure.asset.issuer {
    grains_by(exposure.parcels, day) * share_kept(scenario, issuer, exposure.asset.class)
  } else {
    0
  })
}

pub spec fn pooled_free_by(pool: Pool, day: Date?) -> Int {
  pool.entry_list().sum(entry => grains_by(entry.value.parcels, day))
}

// A pool stands for an issuer's exposures, or with none for all of them, in any scenario.
pub spec fn is_pool_of(pool: Pool, exposures: [Exposure], issuer: Text?) -> Bool {
  (every class, _ in pool { exposures.any(exposure => exposure.asset.class == class) })
    and every scenario: Scenario {
      every day: Date? {
        kept_of_pool(pool, scenario, issuer, day)
          == kept_of_assets(exposures, scenario, issuer, day)
      }
    }
}

spec fn has_gained(pool: Pool, before: Pool, exposure: Exposure) -> Bool {
  (every class, _ in pool { before.has(class) or class == exposure.asset.class })
    and every scenario: Scenario {
      every issuer: Text? {
        every day: Date? {
          kept_of_pool(pool, scenario, issuer, day)
            == kept_of_pool(before, scenario, issuer, day)
              + grains_by(exposure.parcels, day) * share_kept(
                scenario, issuer, exposure.asset.class,
              )
        }
      }
    }
}

// An issuer's pool gains the last exposure if it's that issuer's, and otherwise stays as it was.
proof fn still_stands(pool: Pool, before: Pool, exposures: [Exposure], issuer: Text) {
  require exposures.size > 0

  spec last = exposures[exposures.size - 1]

  require is_pool_of(before, exposures[..exposures.size - 1], issuer)
  require if last.asset.issuer == issuer {
    has_gained(pool, before, last)
  } else {
    identical(pool, before)
  }

  claim is_pool_of(pool, exposures, issuer)
}

// What the classes keep, and the changes for the issuers that are named, come to what each asset
// keeps.
pub proof fn pools_add_up(exposures: [Exposure], scenario: Scenario, day: Date?) {
  claim kept_of_assets(exposures, scenario, none, day) + scenario.issuer_losses.keys()
      .sum(issuer => kept_of_assets(exposures, scenario, issuer, day))
    == exposures.sum(
      exposure => grains_by(exposure.parcels, day)
        * (whole - millionths_lost(scenario, exposure.asset))
    )

  if exposures.last() is some(last) {
    pools_add_up(exposures[..exposures.size - 1], scenario, day)
    one_issuer_changes(scenario.issuer_losses.keys(), exposures, scenario, day)
  }
}

proof fn one_issuer_changes(
  issuers: [Text],
  exposures: [Exposure],
  scenario: Scenario,
  day: Date?,
) {
  require issuers.all_distinct(issuer => issuer), exposures.size > 0

  spec last = exposures[exposures.size - 1]
  claim issuers.sum(issuer => kept_of_assets(exposures, scenario, issuer, day))
    == issuers.sum(issuer => kept_of_assets(exposures[..exposures.size - 1], scenario, issuer, day))
      + if issuers.has(last.asset.issuer) {
        grains_by(last.parcels, day) * share_kept(scenario, last.asset.issuer, last.asset.class)
      } else {
        0
      }

  if issuers.size > 0 {
    one_issuer_changes(issuers[..issuers.size - 1], exposures, scenario, day)
  }
}
