// The command line. This is the only module that reads or writes anything.
import cli
import io
import scan
import system
import ./consensus { Threshold }
import ./definitions { Definition }
import ./forest { Forest }
import ./groups { Group, Species }
import ./newick { WrittenTree }
import ./nexus
import ./picture
import ./report
import ./summary { Summary }
import ./unstable

part rules

// Combines competing evolutionary trees into one diagram of the groups that they agree on.
data Options {
  file: cli.File?,            // the trees, in Newick or NEXUS; without it, standard input is read
  out: cli.File?,             // save the result in this file, instead of printing it
  threshold: Threshold = 50,  // the share of the trees that a group needs, besides more than half
  specimens: List<Text>,      // show this species separately, with its possible homes
  kept: List<Text>,           // keep this species in the tree, even if it's unstable
  outgroup: Text?,            // root every tree so that this species branches off first
  clades: cli.File?,          // name the clades defined here, by lines like "Abidae = A, B ~ C"
  no_search: Bool,            // don't search for unstable specimens
  svg: Bool,                  // draw a picture, which is also what an --out that ends in .svg gets
}

Options is cli.Cli {
  file as "FILE",
  out as "-o --out",
  threshold as "-t --threshold PERCENT",
  outgroup as "--outgroup NAME",
  clades as "--clades FILE",
  specimens as "-s --specimen NAME",
  kept as "--keep NAME"
}

const other_picture_endings: List<Text> = [
  ".png", ".ppm", ".jpg", ".jpeg", ".gif", ".tif", ".tiff", ".pdf", ".eps",
]

fn Options.wants_picture(self) -> Bool { @svg or @out_ends_with(".svg") }

fn Options.out_ends_with(self, ending: Str) -> Bool {
  @out is some(out) and out.text().lower_ascii().ends_with(ending)
}

type Misuse =
  | output_is_input
  | output_is_clades
  | not_svg
  | nothing_left
  | kept_and_named(name: Text)

fn Misuse.message(self) -> Text {
  match self {
    :output_is_input => "--out would overwrite the trees"
    :output_is_clades => "--out would overwrite the clades"
    :not_svg => "pictures are saved as .svg, so give --out a name that ends in .svg"
    :nothing_left => "--specimen names every species, which leaves no tree to draw"
    :kept_and_named(name) => "\"{name}\" is given to both --keep and --specimen"
  }
}

// The claims follow the steps in order, and rules.stet defines their terms.
fn run(options: Options) {
  claim before Forest.of(written, outgroup) {
    are_all_that_were_read(written) and outgroup == options.outgroup
  }

  claim before unstable.find(searched, threshold) {
    not options.no_search
      and lacks_just_the_named(searched, options)
      and threshold == options.threshold
  }

  claim before Summary.of(counted, threshold, apart, given) {
    is_whole_forest(counted)
      and threshold == options.threshold
      and named_are_apart(apart, options, counted)
      and kept_stay_in(apart, options, counted)
      and only_named_or_found_leave(apart, options, counted)
      and found_are_apart(apart, options, counted)
      and are_the_clades_asked_for(given, options, counted)
  }

  claim before report.write(shown) { was_worked_out(shown) }
  claim before picture.draw(shown) { was_worked_out(shown) }
  claim before warn_of_doubtful_roots(count) {
    options.outgroup is none and io.save_or_print returned _ and counts_doubtful_roots(count)
  }

  // A refused --out creates no file and changes none.
  claim if fails Misuse(_) { io.save_or_print never called }
  claim never uses files except [files.read, io.save_or_print]

  check_options(options)
  (trees, doubtful_count) = read_forest(options)
  (named, kept) = find_named_and_kept(trees, options)
  defined = options.clades.map(file => read_clades(file, trees.names))
  aside = choose_specimens(trees, options, named, kept)
  show(Summary.of(trees, options.threshold, aside, defined), options)
  if options.outgroup is none and doubtful_count > 0 { warn_of_doubtful_roots(doubtful_count) }
}

// Refuses or warns of what can be told before the trees are opened.
fn check_options(options: Options) {
  if other_picture_endings.any(ending => options.out_ends_with(ending)) { fail Misuse.not_svg }
  if options.clades is some(file) and io.stat(file.path()) is some(stat) {
    refuse_to_overwrite(stat, options.out, :output_is_clades)
  }

  // Someone who writes 0.95 probably means 95.
  if options.threshold < 50 {
    Log.line("fossil-tree: a threshold below 50 percent has no effect")
  }
}

// Also counts the doubtful roots, since the written trees are too large to keep during the search.
fn read_forest(options: Options) -> (Forest, Int) {
  written = read_trees(open_input(options))
  (Forest.of(written, options.outgroup), written.count(tree => tree.has_doubtful_root()))
}

fn find_named_and_kept(trees: Forest, options: Options) -> (Group, Group) {
  claim if succeeds {
    every species: Species {
      if result.0.has(species) { is_among(species, options.specimens, trees.names) }
    }
  }

  named = Group.of(options.specimens.map(name => trees.find(name)))
  kept = find_kept(trees, options.kept, named)
  if named.has_all(trees.species) { fail Misuse.nothing_left }
  (named, kept)
}

// Fails if the trees lack one of the names, or if it's also a `named` specimen.
fn find_kept(trees: Forest, typed: [Text], named: Group) -> Group {
  claim if succeeds {
    every name in typed {
      any species: Species {
        result.has(species) and forest.means(name, species, trees.names)
      }
    }
  }

  claim if succeeds {
    every species: Species {
      if result.has(species) {
        is_among(species, typed, trees.names) and not named.has(species)
      }
    }
  }

  // The names are sorted so that the order of the options has no say in which mistake is reported.
  kept = Group.of(typed.sorted().map(name => trees.find(name)))
  if kept.members().first_where(species => named.has(species)) is some(both) {
    fail Misuse.kept_and_named(trees.names[both])
  }

  kept
}

// Returns the species to show apart.
fn choose_specimens(trees: Forest, options: Options, named: Group, kept: Group) -> Group {
  if options.no_search { return named }

  // The search isn't told what's kept, so no other species can leave in a kept one's place.
  searched = trees.without(named)
  found = unstable.find(searched, options.threshold)
  named.union(unstable.keeping(searched, options.threshold, found, kept))
}

fn show(summary: Summary, options: Options) {
  output = if options.wants_picture() { picture.draw(summary) } else { report.write(summary) }
  io.save_or_print(options.out?.path(), add => add(output))
}

fn warn_of_doubtful_roots(count: Int) {
  subject = if count == 1 { "1 tree has" } else { "{count} trees have" }
  io.print_error(
    "fossil-tree: {subject} a doubtful root (unmarked, with three or more branches), "
      + "so consider naming a species with --outgroup"
  )
}

// Refuses an input that --out would replace.
fn open_input(options: Options) -> io.Reader {
  if options.file is some(file) {
    if io.stat(file.path()) is some(stat) {
      refuse_to_overwrite(stat, options.out, :output_is_input)
    }

    return io.reader(file.path())
  }

  redirected = io.open_stdin() else return io.stdin()
  refuse_to_overwrite(redirected.stat(), options.out, :output_is_input)
  redirected.into_reader()
}

fn refuse_to_overwrite(input: io.Stat, out: cli.File?, misuse: Misuse) {
  if out is some(file) and io.stat(file.path()) is some(stat) and stat.is_same_file(input) {
    fail misuse
  }
}

type NotUtf8 {}

fn read_trees(take input: io.Reader) -> List<WrittenTree> {
  contents = input.read_all().into_text() else fail NotUtf8 {}

  // Some editors begin a file with this byte-order mark, and several files may have been joined.
  text = contents.replace("\u{feff}", "")
  if nexus.is_nexus(text) { nexus.read_trees(text) } else { newick.read_trees(text) }
}

fn read_clades(file: cli.File, species_names: [Text]) -> List<Definition> {
  definitions.read_all(file.text(), io.reader(file.path()).read_all(), species_names)
}

fn report_error(exit_code: u8, message: Str) -> u8 {
  io.report(exit_code, "fossil-tree: {system.unquoted_line(message)}")
}

fn main() -> u8 {
  options = cli.read<Options>("fossil-tree") catch e { return cli.report(e) }
  run(options) catch failure {
    return match failure {
      NotUtf8(_) => report_error(1, "the input isn't UTF-8 text")
      scan.ParseError(e) => report_error(1, "line {e.line}, column {e.column}: {e.message}")
      forest.Problem(problem) => report_error(1, problem.message())
      definitions.Mistake(e) => report_error(1, "{e.file_name}, line {e.line}: {e.message}")
      Misuse(misuse) => report_error(2, misuse.message())
      io.Error(e) => report_error(2, "{e}")
    }
  }

  0
}
