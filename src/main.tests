// Each kind of failure that main reports. The other tests of the whole command are in command/.
import server/scenarios { read_file, run_command, write_file }
import ./command/tool { needs_outgroup, refusal, three_trees, with_tool }

test "each mistake has a message and an exit code" with scenarios {
  with_tool(() => {
    write_file("latin", [0xe9, ';'])
    expect run_command("latin") == refusal(1, "the input isn't UTF-8 text")
    expect run_command("") == refusal(1, "there are no trees in the input")
    expect run_command("", input: "(A,B;") == refusal(1, "line 1, column 5: expected , or )")
    expect run_command("", input: "(A,B);A;") == refusal(1, "tree 2 lacks \"B\", which tree 1 has")
    expect run_command("", input: "(A,B);(A,C);")
      == refusal(1, "tree 2 has \"C\", which tree 1 lacks")
    expect run_command("", input: "(A,B,A);") == refusal(1, "tree 1 has \"A\" more than once")
    expect run_command("", input: "[&U] (A,B,C);") == needs_outgroup(1)
    expect run_command("--outgroup A", input: "#NEXUS begin trees;\nproperties rooted=maybe;")
      == refusal(1, "line 2, column 19: expected yes or no for ROOTED")
    expect run_command("x") == refusal(2, "\"x\": no such file or folder")
    expect run_command("in -o ./in") == refusal(2, "--out would overwrite the trees")
    expect run_command("in -t 100.5").exit_code == 2
    expect read_file("in") == three_trees
  })
}
