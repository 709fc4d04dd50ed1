// The rules that `run` claims. Each is about the calls that the run has made so far.
part of main

spec fn is_among(species: Species, typed: [Text], names: [Text]) -> Bool {
  any name in typed { forest.means(name, species, names) }
}

spec fn are_all_that_were_read(written: [WrittenTree]) -> Bool {
  any read_trees(_) returned read { written == read }
}

spec fn is_whole_forest(trees: Forest) -> Bool {
  any Forest.of(_, _) returned read { identical(trees, read) }
}

// The search is given the trees without just the named specimens, whatever is kept.
spec fn lacks_just_the_named(searched: Forest, options: Options) -> Bool {
  any Forest.without(whole, removed) returned rest {
    identical(searched, rest) and is_whole_forest(whole) and every species: Species {
      removed.has(species) == is_among(species, options.specimens, whole.names)
    }
  }
}

// Each named specimen is shown apart, and without the search no other is.
spec fn named_are_apart(apart: Group, options: Options, trees: Forest) -> Bool {
  (every name in options.specimens {
    any species: Species {
      apart.has(species) and forest.means(name, species, trees.names)
    }
  })
    and every species: Species {
      if options.no_search and apart.has(species) {
        is_among(species, options.specimens, trees.names)
      }
    }
}

// Each kept species is one of the trees', and is never shown apart.
spec fn kept_stay_in(apart: Group, options: Options, trees: Forest) -> Bool {
  every name in options.kept {
    any species: Species {
      forest.means(name, species, trees.names)
        and trees.species.has(species)
        and not apart.has(species)
    }
  }
}

// No other species leaves in a kept one's place.
spec fn only_named_or_found_leave(apart: Group, options: Options, trees: Forest) -> Bool {
  options.no_search or any unstable.find(_, _) returned found {
    every species: Species {
      if apart.has(species) and not found.has(species) {
        is_among(species, options.specimens, trees.names)
      }
    }
  }
}

// Unless the search found a kept species, all that it found are shown apart.
spec fn found_are_apart(apart: Group, options: Options, trees: Forest) -> Bool {
  options.no_search or any unstable.find(_, _) returned found {
    apart.holds(found) or any species: Species {
      found.has(species) and is_among(species, options.kept, trees.names)
    }
  }
}

// The clades are those that were read from the file that was asked for.
spec fn are_the_clades_asked_for(
  given: List<Definition>?,
  options: Options,
  trees: Forest,
) -> Bool {
  match options.clades {
    none => given is none
    some(asked) => any read_clades(file, names) returned read {
      identical(file, asked) and names == trees.names and given == read
    }
  }
}

spec fn was_worked_out(shown: Summary) -> Bool {
  any Summary.of(_, _, _) returned made { identical(shown, made) }
}

// The doubtful roots are counted among all the trees that were read.
spec fn counts_doubtful_roots(count: Int) -> Bool {
  any read_trees(_) returned read { count == read.count(tree => tree.has_doubtful_root()) }
}
