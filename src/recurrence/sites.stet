// Checks records against the true list of sites. Without that list, a rule whose site is misspelled
// is simply at another site, and so escapes the real one's closures.
import ./calendar { Records }
import ./matching { are_the_unknown_names, is_among, unknown_names }
import ./name { Name }

// Each list has a site once, as it was first spelled there.
pub data UnlistedSites { in_rules: List<Name>, in_closures: List<Name> }

// Fails unless the site of every rule and closure is in `listed`, whatever its dates. Completions
// aren't checked, since a log may have sites that were given up.
pub fn check_sites(records: Records, listed: [Name]) fails UnlistedSites {
  claim succeeds == are_all_listed(records, listed)
  claim if fails UnlistedSites { in_rules, in_closures } {
    are_the_unknown_names(in_rules, records.rules.map(rule => rule.site), listed)
      and are_the_unknown_names(in_closures, records.closures.map(closure => closure.site), listed)
  }

  in_rules = unknown_names(records.rules.map(rule => rule.site), listed)
  in_closures = unknown_names(records.closures.map(closure => closure.site), listed)
  if not (in_rules.is_empty() and in_closures.is_empty()) {
    fail UnlistedSites { in_rules, in_closures }
  }
}

pub spec fn are_all_listed(records: Records, listed: [Name]) -> Bool {
  (every rule in records.rules { is_among(rule.site, listed) })
    and every closure in records.closures { is_among(closure.site, listed) }
}
