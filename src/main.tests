// These tests run the real main on a simulated machine.
import server/scenarios { CommandResult, read_file, run_command, write_file }

const hopf = "title: Hopf link\nA: a c* b d*\nB: c a* d b*\n"
const trefoil_lines = "A: a e* b d*\nB: c a* d f*\nC: e c* f b*\n"
const trefoil_code = "pd: PD[X[1,5,2,4], X[3,1,4,6], X[5,3,6,2]]\n"

fn with_tool(scene: fn()) {
  scenarios.run(main, autostart: false, files: [("hopf", hopf)], scene)
}

fn printed(list: Str) -> CommandResult { CommandResult { stdout: list } }

fn refusal(exit_code: u8, message: Str) -> CommandResult {
  CommandResult { exit_code, stderr: "knots: {message}\n" }
}

fn plain_ring_refusal(ring: Int) -> CommandResult {
  refusal(1, "--bare can't write ring {ring}, which would have no crossings. --pd alone can")
}

// Reading a list

test "reads a file or standard input" with scenarios {
  with_tool(() => {
    from_file = run_command("hopf")
    expect from_file.exit_code == 0 and from_file.stdout.contains("2 crossings")
    expect run_command("", input: hopf) == from_file
    expect run_command("-", input: hopf) == from_file
  })
}

test "reads a list with no-break spaces, and leaves those in its title" with scenarios {
  with_tool(() => {
    title = "title: Knot\u{a0}3_1\n"
    code = "pd:\u{a0}PD[X[1,\u{a0}5,\u{2009}2,\u{202f}4],\u{a0}X[3,1,4,6],\n"
      + "\u{a0}\u{a0}X[5,3,6,2]]\u{a0}\n"
    expect run_command("--pd", input: title + code) == printed(title + trefoil_code)

    lines = "\u{a0}# A trefoil and a ring\n\u{a0}\nA:\u{a0}a\u{a0}e* b d*\u{a0}\n"
      + "B: c a*\u{3000}d f*\nC: e c* f b*\nring:\u{a0}z\n"
    expect run_command("--pd", input: lines)
      == printed("pd: PD[X[1,5,2,4], X[3,1,4,6], X[5,3,6,2], Loop[7]]\n")
  })
}

test "reads a byte-order mark, stray CRs at a line's ends, and a braid's signs" with scenarios {
  with_tool(() => {
    input = "\u{feff}title: Signs\r\n\rbraid: (+1, −02, 001 -2)\r\r\nring: 1\r\n"
    expect run_command("--pd --show given", input: input)
      == printed("title: Signs\npd: PD[X[1,7,2,6], X[7,4,8,5], X[5,3,6,2], X[3,8,4,1], Loop[9]]\n")
  })
}

test "reads a code with a comment inside it, and a ring that never goes under" with scenarios {
  with_tool(() => {
    input = "pd: [X[1,7,2,8], X[2,7,3,5],\n\n# Strand 5 never goes under.\n"
      + "X[3,6,4,005], X[4,6,1,8], Loop(0)]\n"
    expect run_command("--pd --show given", input: input)
      == printed("pd: PD[X[2,6,3,7], X[3,6,4,9], X[4,8,5,9], X[5,8,2,7], Loop[1]]\n")
  })
}

test "refuses a line that begins like #4:, and skips other comments" with scenarios {
  with_tool(() => {
    expect run_command("--pd", input: trefoil_lines + "#4: p r* q s*\n#5: r p* s q*\n") == refusal(
      1,
      "line 4: this could be a crossing or a comment. Drop the # for a crossing, or put a space "
        + "after it for a comment",
    )

    comments = "# 4: p r* q s*\n#D: r p* s q*\n#4 and #5: left out\n"
    expect run_command("--pd", input: comments + trefoil_lines) == printed(trefoil_code)
  })
}

test "says why it can't read a list" with scenarios {
  with_tool(() => {
    expect run_command("", input: "a b* c")
      == refusal(1, "line 1: a crossing has 4 strand ends, but this has 3")
    write_file("binary", [u8(0xff)])
    expect run_command("binary") == refusal(1, "the list isn't UTF-8 text")
    expect run_command("missing") == refusal(2, "\"missing\": no such file or folder")
  })
}

test "refuses a comment with a lone CR in it" with scenarios {
  with_tool(() => {
    expect run_command("--pd", input: "ring: a\n# And another\rring: b\n")
      == refusal(1, "line 2: this has a character that can't be printed")
  })
}

test "refuses a code at the line of its mistake, or at its first if it never ends" with scenarios {
  with_tool(() => {
    expect run_command("--pd", input: "title: Hopf\npd: PD[X[1,3,2,4],\nX[3,1,4,2–]]\n") == refusal(
      1,
      "line 3: '–' can't be part of a PD code (it begins on line 2). "
        + "This line has the character U+2013",
    )

    expect run_command("--pd", input: "ring: 7\n\npd: PD[X[1,3,2,4],\nX[3,1,4,2]\n")
      == refusal(1, "line 3: the PD code has a bracket that's never closed")
  })
}

test "gives the number of a character that can't be seen" with scenarios {
  with_tool(() => {
    expect run_command("--bare", input: "braid: 1\u{a0}1\u{200b} 1\n") == refusal(
      1,
      "line 1: a braid has whole numbers from -99 to 99, never 0, but not '1\u{200b}'. "
        + "This line has the character U+200B",
    )

    expect run_command("", input: "title: Trefoil\nbraid\u{200b}: 1 1 1\n") == refusal(
      1,
      "line 2: a crossing has 4 strand ends, but this has 3. This line has the character U+200B",
    )
  })
}

test "refuses a mixture of notations" with scenarios {
  with_tool(() => {
    expect run_command("", input: "title: Both\nbraid: 1 -2 1 -2\npd: X[1,3,2,4], X[3,1,4,2]\n")
      == refusal(
        1,
        "line 3: a list has crossing lines, one PD code or one braid, and can't mix them",
      )
  })
}

test "refuses a list that's empty, or can't lie flat" with scenarios {
  with_tool(() => {
    expect run_command("", input: "title: Nothing")
      == refusal(1, "the list has no crossings or rings")
    expect run_command("", input: "A: a b* a b") == refusal(
      1,
      "this list can't lie flat as given: the strands connected to crossing A make 1 region, "
        + "where a flat picture has 3. Check that each crossing's ends are in counterclockwise order",
    )
  })
}

test "refuses a code whose underpasses disagree, or that can't lie flat" with scenarios {
  with_tool(() => {
    options = each("", "--pd", "--pd --show given")
    expect run_command(options, input: "pd: [[2,4,1,5],[3,1,4,6],[5,3,6,2]]\n")
      == refusal(1, "line 1: the underpasses at #1 and #2 disagree about their ring's direction")
    expect run_command(options, input: `pd: {{1,3,2,4},{2,4,3,1}}`) == refusal(
      1,
      "this list can't lie flat as given: the strands connected to crossing #1 make 2 regions, "
        + "where a flat picture has 4. Check that each crossing's ends are in counterclockwise order",
    )
  })
}

// Choosing what to make

test "--show chooses the pictures, and --labels names the crossings" with scenarios {
  with_tool(() => {
    kink = "a a* b b"
    expect run_command("", input: kink).stdout.contains("Step 1: 0 crossings")
    expect not run_command("--show given", input: kink).stdout.contains("0 crossings")
    expect run_command("--show simplified", input: kink).stdout.contains("Simplified: 0 crossings")
    expect run_command("hopf --show nothing").exit_code == 2
    expect run_command("hopf --labels").stdout.contains(">B<")
  })
}

test "--help tells of --bare" with scenarios {
  with_tool(() => { expect run_command("--help").stdout.contains("--bare") })
}

// Printing a PD code

test "--pd prints the simplified diagram, or the given one" with scenarios {
  with_tool(() => {
    title = "title: A trefoil with a kink, and a ring\n"
    input = title + "ring: z\nK: a k* k g*\nA: g e* b d*\nB: c a* d f*\nC: e c* f b*\n"
    options = each("--pd", "--pd --labels", "--pd --show steps", "--pd --show simplified")
    expect run_command(options, input: input)
      == printed(title + "pd: PD[X[1,5,2,4], X[3,1,4,6], X[5,3,6,2], Loop[7]]\n")
    expect run_command("--pd --show given", input: input)
      == printed(title + "pd: PD[X[1,2,2,3], X[3,7,4,6], X[5,1,6,8], X[7,5,8,4], Loop[9]]\n")
  })
}

test "--pd numbers a code afresh, and keeps its rings' order and directions" with scenarios {
  with_tool(() => {
    title = "title: Borromean rings\n"
    borromean = "pd: PD[X[6, 1, 7, 2], X[12, 8, 9, 7], X[4, 12, 1, 11],\n"
      + "       X[10, 5, 11, 6], X[8, 4, 5, 3], X[2, 9, 3, 10]]\n"
    expect run_command("--pd", input: title + borromean) == printed(
      title
        + "pd: PD[X[5,1,6,2], X[9,7,10,6], X[4,9,1,12], X[11,8,12,5], X[7,4,8,3], X[2,10,3,11]]\n"
    )

    input = "pd: [(30,10,20,9), (20,10,30,9), Loop[0]]\nring: z\n"
    expect run_command("--pd --show given", input: input)
      == printed("pd: PD[X[4,3,5,2], X[5,3,4,2], Loop[1], Loop[6]]\n")
  })
}

// Printing a bare code

test "--bare prints just the crossings of the simplified diagram, or the given one" with scenarios {
  with_tool(() => {
    input = "title: A trefoil with a kink\nK: a k* k g*\nA: g e* b d*\nB: c a* d f*\nC: e c* f b*\n"
    options = each("--bare", "--pd --bare", "--bare --show steps", "--bare --show simplified")
    expect run_command(options, input: input) == printed("[[1,5,2,4],[3,1,4,6],[5,3,6,2]]\n")
    expect run_command("--bare --show given", input: input)
      == printed("[[1,2,2,3],[3,7,4,6],[5,1,6,8],[7,5,8,4]]\n")
  })
}

test "--bare prints a braid or a code, and --labels changes nothing" with scenarios {
  with_tool(() => {
    expect run_command("--pd --bare", input: "braid: 1 -2 1 -2\n")
      == printed("[[1,7,2,6],[7,4,8,5],[5,3,6,2],[3,8,4,1]]\n")

    whitehead = "title: Whitehead link\npd: PD[X[6, 1, 7, 2], X[10, 7, 5, 8], X[4, 5, 1, 6],\n"
      + "       X[2, 10, 3, 9], X[8, 4, 9, 3]]\n"
    write_file("link.knot", whitehead)
    expect run_command("link.knot --bare --labels")
      == printed("[[5,1,6,2],[9,6,10,7],[4,10,1,5],[2,9,3,8],[7,4,8,3]]\n")
  })
}

test "--bare prints a braid's knot without its kink" with scenarios {
  with_tool(() => {
    expect run_command("--bare", input: "braid: 2 1 1 1\n")
      == printed("[[1,5,2,4],[5,3,6,2],[3,1,4,6]]\n")
  })
}

test "--bare refuses what --pd refuses, in the same way" with scenarios {
  with_tool(() => {
    (input, reason) = each(
      ("pd: \{\{1,3,2,4},\{2,4,3,1}}\n", "flat"),
      ("a b* a b\nring: z\n", "flat"),
      ("pd: [[2,4,1,5],[3,1,4,6],[5,3,6,2]]\n", "direction"),
      ("a b* c\n", "4 strand ends"),
      ("title: Nothing\n", "no crossings or rings"),
    )
    refused = run_command("--bare", input: input)
    expect refused.exit_code == 1 and refused.stdout == "" and refused.stderr.contains(reason)
    expect refused == run_command("--pd", input: input)
  })
}

test "--bare refuses a ring that was given with no crossings" with scenarios {
  with_tool(() => {
    options = each("--bare", "--bare --show given")
    expect run_command(options, input: hopf + "ring: y\nring: z\n") == plain_ring_refusal(3)
    expect run_command(options, input: "braid: 2 2 2\n") == plain_ring_refusal(1)
    expect run_command(options, input: "pd: Loop[1]\n") == plain_ring_refusal(1)
  })
}

test "--bare refuses a ring that simplifying frees, but prints it as given" with scenarios {
  with_tool(() => {
    trefoil_over_ring = "braid: 1 1 1 2 -2\n"
    expect run_command("--bare", input: trefoil_over_ring) == plain_ring_refusal(2)
    expect run_command("--bare --show given", input: trefoil_over_ring).exit_code == 0

    kink = "a a* b b\n"
    expect run_command("--bare", input: kink) == plain_ring_refusal(1)
    expect run_command("--bare --show given", input: kink) == printed("[[1,1,2,2]]\n")
  })
}

// Saving. test/keeps_list.sh tries links and pipes, on the built program.

test "saves with --out, but not over the list, and not if the list is refused" with scenarios {
  with_tool(() => {
    svg = run_command("hopf").stdout
    expect run_command("hopf -o hopf.svg") == CommandResult {}
    expect run_command("--out hopf.svg", input: "a b* a b").exit_code == 1
    expect read_file("hopf.svg") == svg
    expect run_command("hopf -o ./hopf") == refusal(2, "--out names the list itself")
    expect read_file("hopf") == hopf
  })
}

test "--pd saves with --out, but not over the list, and not if it isn't flat" with scenarios {
  with_tool(() => {
    expect run_command("hopf --pd -o code") == CommandResult {}
    expect run_command("--pd -o code", input: "a b* a b").stderr.contains("can't lie flat")
    expect read_file("code") == run_command("hopf --pd").stdout
    expect run_command("hopf --pd -o hopf") == refusal(2, "--out names the list itself")
    expect read_file("hopf") == hopf
  })
}

test "--bare saves just its line, but not over the list, and not if it's refused" with scenarios {
  with_tool(() => {
    input = "title: Two linked rings\nbraid: 1 1\n"
    expect run_command("--pd", input: input)
      == printed("title: Two linked rings\npd: PD[X[3,2,4,1], X[2,3,1,4]]\n")
    expect run_command("--bare -o code.txt", input: input) == CommandResult {}
    expect run_command("--bare -o code.txt", input: input + "ring: z\n").exit_code == 1
    expect read_file("code.txt") == "[[3,2,4,1],[2,3,1,4]]\n"
    expect run_command("hopf --bare -o hopf") == refusal(2, "--out names the list itself")
    expect read_file("hopf") == hopf
  })
}

test "a braid can be simplified, saved as a code and read again" with scenarios {
  with_tool(() => {
    write_file("word.knot", "braid: \{1, -1, 3, 3, -4}\n")
    expect run_command("word.knot --pd -o saved.knot") == CommandResult {}
    expect run_command("saved.knot --pd --show given")
      == printed("pd: PD[X[5,4,6,3], X[4,5,3,6], Loop[1], Loop[2]]\n")
  })
}

test "doesn't save over a list that came in on standard input" with scenarios {
  with_tool(() => {
    expect run_command("-o hopf", input: hopf).exit_code == 2
    expect read_file("hopf") == hopf
  })
}

test "saves over another file that has the list's text, if the list is a named file"
    with scenarios {
  with_tool(() => {
    code = "title: Trefoil\n" + trefoil_code
    write_file("a.knot", code)
    for _ in 0..2 {
      expect run_command("a.knot --pd -o b.knot") == CommandResult {}
    }

    expect run_command("a.knot -o ./a.knot") == refusal(2, "--out names the list itself")
    expect run_command("-o b.knot", input: code)
      == refusal(2, "--out names a file with the same text as the list")
    expect read_file("a.knot") == code and read_file("b.knot") == code
  })
}
