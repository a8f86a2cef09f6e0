// Checks records against the true list of sites. Without that list, a rule whose site is misspelled
// is simply at another site, and so escapes the real one's closures.
import ./calendar { Records }
import ./name { Name }

// Each list has a site once, as it was first spelled there.
pub data UnlistedSites { in_rules: List<Name>, in_closures: List<Name> }

// Fails unless the site of every rule and closure is in `listed`, whatever its dates. Completions
// aren't checked, since a log may have sites that were given up.
pub fn check_sites(records: Records, listed: [Name]) fails UnlistedSites {
  claim succeeds == are_all_listed(records, listed)
  claim if fails UnlistedSites { in_rules, in_closures } {
    are_the_unlisted(in_rules, records.rules.map(rule => rule.site), listed)
      and are_the_unlisted(in_closures, records.closures.map(closure => closure.site), listed)
  }

  in_rules = unlisted(records.rules.map(rule => rule.site), listed)
  in_closures = unlisted(records.closures.map(closure => closure.site), listed)
  if not (in_rules.is_empty() and in_closures.is_empty()) {
    fail UnlistedSites { in_rules, in_closures }
  }
}

pub fn unlisted(sites: [Name], listed: [Name]) -> List<Name> {
  claim are_the_unlisted(result, sites, listed)

  var found = List<Name>()
  var seen = Set.of(listed.map(site => site.key))
  for at, site in sites {
    invariant every other: Name {
      seen.has(other.key) == (is_among(other, listed) or is_among(other, found))
    }

    invariant are_the_unlisted(found, sites[..at], listed)

    if seen.add(site.key) { found.push(site) }
  }

  found
}

pub spec fn are_all_listed(records: Records, listed: [Name]) -> Bool {
  (every rule in records.rules { is_among(rule.site, listed) })
    and every closure in records.closures { is_among(closure.site, listed) }
}

// `found` has each of `sites` that isn't listed, just once, and nothing else.
spec fn are_the_unlisted(found: [Name], sites: [Name], listed: [Name]) -> Bool {
  (every site in sites { is_among(site, listed) or is_among(site, found) })
    and (every site in found { sites.has(site) and not is_among(site, listed) })
    and found.all_distinct(site => site.key)
}

spec fn is_among(site: Name, names: [Name]) -> Bool {
  any name in names { name.key == site.key }
}
