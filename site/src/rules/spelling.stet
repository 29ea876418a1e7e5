// When two spellings are the same service, and which of them a plan keeps.
import unicode
import ./calls { CallTree }
import ./health { Faults, mark }

// Names with the same key are one service. It ignores case, spacing, invisible characters, and how
// an accent was typed.
pub fn service_key(name: Str) -> Text {
  visible = unicode.split_where(name, unicode.is_default_ignorable).join("")
  unicode.name_key(unicode.words(visible).join(" "))
}

// Spells a call's service as the other calls do, so that "catalog" doesn't respell Catalog.
pub fn service_spelling(tree: CallTree, id: Int, typed: Str) -> Text {
  wanted = service_key(typed)
  same = tree.calls().first_where(call => call.id != id and service_key(call.service) == wanted)
  same?.service else unicode.trim(typed)
}

// Whether no call but this one has the service, however it's spelled.
pub fn is_alone_on(tree: CallTree, id: Int, service: Str) -> Bool {
  wanted = service_key(service)
  tree.calls().all(call => call.id == id or service_key(call.service) != wanted)
}

// The first service that's marked under two spellings. It's spelled as its first call does, if any.
pub fn service_marked_twice(tree: CallTree, faults: Faults) -> Text? {
  claim (result is none) == every one, _ in faults {
    every other, _ in faults { one == other or service_key(one) != service_key(other) }
  }

  var seen = Map<Text, Text>()
  for marked, _ in faults {
    invariant every done, _ in faults { _rest.has(done) or seen.get(service_key(done)) == done }
    invariant every name_key, done in seen {
      faults.has(done) and not _rest.has(done) and service_key(done) == name_key
    }

    key = service_key(marked)
    if seen.has(key) {
      return tree.services().first_where(service => service_key(service) == key) else marked
    }

    seen[key] = marked
  }

  none
}

// The rules compare services by their exact names, so this spells each as its first call does.
pub fn match_services(edit tree: CallTree, edit faults: Faults) {
  var spellings = Map<Text, Text>()
  respell(edit tree, edit spellings)
  for service, health in replace(edit faults, Faults()) {
    mark(edit faults, spellings.get(service_key(service)) else service, health)
  }
}

fn respell(edit tree: CallTree, edit spellings: Map<Text, Text>) {
  tree.call.service = spellings.get_or_insert(service_key(tree.call.service), tree.call.service)
  for edit child in tree.children { respell(edit child, edit spellings) }
}
