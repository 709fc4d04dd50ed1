// What --out and --svg save, and what they refuse.
import random
import server/scenarios { CommandResult, check_all_or_nothing, read_file, run_command, write_file }
import ../samples { in_any_capitals, pick }
import ./tool { refusal, with_tool }

const only_svg = "pictures are saved as .svg, so give --out a name that ends in .svg"

test "a picture is printed or saved" with scenarios {
  with_tool(() => {
    image = run_command("in --svg").stdout
    expect image.starts_with("<svg ") and image.ends_with("</svg>\n")
    expect run_command("in -o tree.SVG") == CommandResult {}
    expect read_file("tree.SVG") == image
  })
}

test "a name that promises another kind of picture is refused" with scenarios {
  input = "(A,(B,C));\n"
  with_tool(() => {
    expect run_command("-o tree.png", input: input) == refusal(2, only_svg)
    expect read_file("tree.png") == none

    write_file("Figure.PDF", "an earlier figure\n")
    expect run_command("--svg -o Figure.PDF", input: input) == refusal(2, only_svg)
    expect read_file("Figure.PDF") == "an earlier figure\n"

    // It's refused before the trees are read.
    expect run_command("-t 1 -o tree.png", input: "(A,") == refusal(2, only_svg)

    for name in ["tree.png.txt", "png", "steps"] {
      expect run_command("-o {name}", input: input) == CommandResult {}
      expect read_file(name) == run_command("", input: input).stdout
    }
  })
}

const picture_endings: List<Text> = [
  "png", "ppm", "jpg", "jpeg", "gif", "tif", "tiff", "pdf", "eps",
]

fn all_files() -> Map<Text, List<u8>> { scenarios.main_host().edit_disk(disk => disk.files) }

test "--out saves what its name promises, or is refused and changes no file" (
  seed: u32,
  asks_for_svg: Bool,
  exists: Bool,
) with scenarios {
  var rng = random.new(seed)
  command = if asks_for_svg { "in --svg" } else { "in" }
  with_tool(() => {
    image = run_command("in --svg").stdout
    printed = run_command(command).stdout
    for ending in picture_endings + ["svg", "txt", "apng", "pdfs", "jp", "bmp"] {
      stem = pick(["tree", "tree.svg", "tree.png", "", "树"], edit rng)
      name = in_any_capitals("{stem}.{ending}", edit rng)
      if exists { write_file(name, "an earlier figure") }

      var files = all_files()
      outcome = run_command("{command} -o {name}")
      if picture_endings.has(ending) {
        expect outcome == refusal(2, only_svg)
      } else {
        expect outcome == CommandResult {}
        files[name] = copy (if ending == "svg" { image } else { printed }).bytes
      }

      expect all_files() == files
    }
  })
}

test "the result is saved whole or not at all" with scenarios {
  with_tool(() => {
    expect run_command("in -o out") == CommandResult {}
    expect read_file("out") == run_command("in").stdout
    check_all_or_nothing("in -t 100 -o out")
  })
}
