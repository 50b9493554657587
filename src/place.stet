// Where a branch's folder really is. A link or a bind mount can give one folder two names, and each
// of its receipts would then count twice.

// These identify a receipts folder, by whichever name it's reached.
pub data FolderId { device: Int, inode: Int }

// `real_name` is the folder's path in BRANCHES, once links have been followed.
pub data Place { real_name: Text, id: FolderId }

// Returns the branches that have to be left out, each with another whose folder it has.
//
// A link to another branch gives way to it, even if that one didn't answer. In any other clash
// nothing says whose folder it is, so both are left out.
pub fn clashes(places: Map<Text, Place>, branches: Set<Text>) -> Map<Text, Text> {
  // No two branches that are left in have the same folder.
  claim every name, place in places {
    every other, its_place in places {
      if name != other and place.id == its_place.id { result.has(name) or result.has(other) }
    }
  }

  claim every name, place in places {
    if is_link_to(branches, name, place) { result.has(name) }
  }

  // A branch isn't left out without a clash, nor because another links to it.
  claim every name, other in result {
    places.get(name) is some(place)
      and (is_link_to(branches, name, place) or is_rival(places, branches, name, other))
  }

  var found = Map<Text, Text>(), first_in = Map<FolderId, Text>()
  for name, place in places {
    invariant every id, first in first_in {
      not _rest.has(first)
        and places.get(first) is some(its_place)
        and its_place.id == id
        and not is_link_to(branches, first, its_place)
    }

    invariant every done, its_place in places {
      _rest.has(done) or found.has(done) or first_in.get(its_place.id) == done
    }

    invariant every done, other in found {
      places.get(done) is some(its_place)
        and (is_link_to(branches, done, its_place) or is_rival(places, branches, done, other))
    }

    if place.real_name != name and branches.has(place.real_name) {
      found[name] = place.real_name
    } else if first_in.get(place.id) is some(first) {
      found[name] = first
      found[first] = name
    } else {
      first_in[place.id] = name
    }
  }

  found
}

spec fn is_link_to(branches: Set<Text>, name: Str, place: Place) -> Bool {
  place.real_name != name and branches.has(place.real_name)
}

spec fn is_rival(places: Map<Text, Place>, branches: Set<Text>, name: Str, other: Str) -> Bool {
  other != name
    and places.get(other) is some(place)
    and place.id == places.get(name)?.id
    and not is_link_to(branches, other, place)
}
