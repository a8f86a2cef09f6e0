// When two records are about the same site or the same task. name.stet decides which spellings are
// one name, by giving them one key.
import ./name { Name }
import ./rule { Rule }

pub data TaskKey { site: Text, task: Text }

// Two records are about the same task if and only if they have the same key.
pub spec fn task_key(site: Name, task: Name) -> TaskKey {
  TaskKey { site: site.key, task: task.key }
}

// The code for `task_key`. They're written apart, so that one slip can't change both.
pub fn compute_task_key(site: Name, task: Name) -> TaskKey {
  claim result == task_key(site, task)

  TaskKey { site: site.key, task: task.key }
}

pub spec fn is_among(name: Name, names: [Name]) -> Bool {
  any other in names { other.key == name.key }
}

pub spec fn has_site(rules: [Rule], site: Name) -> Bool {
  any rule in rules { rule.site.key == site.key }
}

pub spec fn has_task(rules: [Rule], key: TaskKey) -> Bool {
  any rule in rules { task_key(rule.site, rule.task) == key }
}

// Returns those of `names` that aren't among `known`, each once and as it was first spelled.
pub fn unknown_names(names: [Name], known: [Name]) -> List<Name> {
  claim are_the_unknown_names(result, names, known)

  var found = List<Name>()
  var seen = Set.of(known.map(name => name.key))
  for at, name in names {
    invariant every other: Name {
      seen.has(other.key) == (is_among(other, known) or is_among(other, found))
    }

    invariant are_the_unknown_names(found, names[..at], known)

    if seen.add(name.key) { found.push(name) }
  }

  found
}

// `found` has each of `names` that isn't among `known`, just once, and nothing else.
pub spec fn are_the_unknown_names(found: [Name], names: [Name], known: [Name]) -> Bool {
  (every name in names { is_among(name, known) or is_among(name, found) })
    and (every name in found { names.has(name) and not is_among(name, known) })
    and found.all_distinct(name => name.key)
}
