fn problem(commands: Str) -> Text {
  _ = read_trees("#NEXUS {commands}") catch e { return e.message }
  "none"
}

test "trees are translated, and other blocks are skipped" {
  text = """
    #NEXUS
    [Saved after a search; 2 trees]
    Begin data; matrix 'a;b' 01(01)? ; End;
    Begin trees;
      Translate 1 T._rex, 2 'New find', 3 Allosaurus ;
      tree * 'first = best' [p = 0.5] = [&R] (3,(1:0.1,2));
      TREE gen.2=[&U] (1,2,Allosaurus);
      utree third = (2,1,3);
    End;
    """
  expect read_trees(text) == newick.read_trees("""
    (Allosaurus,(T._rex,New_find));
    [&U] (T._rex,New_find,Allosaurus);
    [&U] (New_find,T._rex,Allosaurus);
    """)
}

test "a number means a taxon, unless its own block translates it" {
  text = """
    #nexus begin taxa; dimensions ntax=2; taxlabels A B; end;
    begin trees; translate 1 B, 2 A; tree t = (1,2); end;
    begin trees; tree t = (1,2); end;
    """
  expect read_trees(text) == newick.read_trees("(B,A);(A,B);")
}

test "a number that's also a taxon's name means that name" {
  expect read_trees(
    "#nexus begin taxa; taxlabels 2 A B; end; begin trees; tree t = (2,(A,3)); end;"
  ) == newick.read_trees("(2,(A,B));")
}

test "files that were joined end to end are all read" {
  expect read_trees("#NEXUS\nbegin trees; tree t = (A,B); end;\n".repeat(2)).size == 2
}

test "no tree is skipped in silence" {
  expect problem("begin trees; tree t = (A,B);") == "expected END; to close the block"
  expect problem("tree t = (A,B);") == "this tree is outside a TREES block"
  expect problem("begin trees; tree t (A,B); end;") == "expected = after the tree's name"
  expect problem("begin trees; tree t = (A,B); (A,B); end;") == "expected a command, such as TREE"
  expect problem("begin trees tree t = (A,B); end;") == "expected ;"
}

test "a translation has to be well formed" {
  expect problem("begin trees; translate 1 A, 1 B;") == "this is translated twice"
  expect problem("begin trees; translate 1 T rex, 2 B;") == "expected , or ;"
}

test "a tree is counted however its command is spaced" {
  command = each("tree* a", "tree*a", "tree")
  expect read_trees("#NEXUS begin trees; {command}=(A,B); tree b = (A,B); end;").size == 2
}

test "a slip doesn't make a tree part of something that's skipped" {
  start = each("title best tree a", "tre a", "\u{a0}tree a", "tree Owen's")
  expect read_trees(
    "#NEXUS begin trees; {start} = (A,B); tree {start.cut_last(' ').1 else ""} = (A,B); end;"
  ) fails scan.ParseError { .. }
}

test "trees after the last block aren't skipped" {
  expect problem("begin trees; tree a = (A,B); end; (A,B);") == "expected BEGIN"
}

test "a file that was cut short is refused even if another follows it" {
  expect problem("begin trees; tree a = (A,B); {each("#NEXUS", "")} begin trees; end;")
    == "expected END; to close the block"
}
