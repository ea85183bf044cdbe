// How the command reads and prints escapes and invisible characters.
import server/scenarios { run_command }
import ../main { expect_only_trails, expect_report, with_tool }

test "an escaped >> starts no meeting" with scenarios {
  input = "Hay un [faro].\n> Rosa: faro\n\\>> Lucho: dice el letrero del [bote].\n"
  expected = """
    HINT TRAILS (2)
      faro (round 0)
        1. Watch the opening scene: learn faro (line 1)
      bote (round 1)
        1. Watch the opening scene: learn faro (line 1)
        2. Ask Rosa about faro: learn bote (line 3)
    """
  expect_only_trails(input, expected)
}

test "an invisible character keeps a backslash from escaping a bracket, but not a >"
    with scenarios {
  input = """
    Mira el \\\u{200b}[faro] y la [ni\u{ad}ebla].
    > Rosa: faro + niebla
    \\\u{200b}> Rosa: faro
    Toma \\[esto\\] y la [llave \\> sur].
    > Lucho: llave > sur
    [remo]

    """
  expected = """
    HINT TRAILS (4)
      faro (round 0)
        1. Watch the opening scene: learn faro (line 1)
      ni\u{ad}ebla (round 0)
        1. Watch the opening scene: learn ni\u{ad}ebla (line 1)
      llave > sur (round 1)
        1. Watch the opening scene: learn faro (line 1), ni\u{ad}ebla (line 1)
        2. Ask Rosa about faro + ni\u{ad}ebla: learn llave > sur (line 4)
      remo (round 2)
        1. Watch the opening scene: learn faro (line 1), ni\u{ad}ebla (line 1)
        2. Ask Rosa about faro + ni\u{ad}ebla: learn llave > sur (line 4)
        3. Ask Lucho about llave > sur: learn remo (line 6)
    """
  expect_only_trails(input, expected)
}

test "accents count in a name, but not case, byte order marks or CR LF" with scenarios {
  input = """
    \u{feff}# [nota]\r
    Compra [papa].\r
    \u{feff}> Rosa: PAPA\r
    Busca a tu [papa\u{301}].\r
    > Lucho: papá\r
    Toma el [remo].\r

    """
  expected = """
    HINT TRAILS (3)
      papa (round 0)
        1. Watch the opening scene: learn papa (line 2)
      papa\u{301} (round 1)
        1. Watch the opening scene: learn papa (line 2)
        2. Ask Rosa about papa: learn papa\u{301} (line 4)
      remo (round 2)
        1. Watch the opening scene: learn papa (line 2)
        2. Ask Rosa about papa: learn papa\u{301} (line 4)
        3. Ask Lucho about papa\u{301}: learn remo (line 6)
    """
  expect_only_trails(input, expected)
}

test "names are printed as the player sees them, and advice as it's written" with scenarios {
  input = """
    La [sala \\#1] y el [faro\u{200e}].
    > Guardia \\#2: faro
    Toma [la \\[vieja\\]|llave].
    > Rosa: sala #1
    Busca la lla\u{200e}ve en el muelle \\#3.
    > Rosa: muelle \\#3
    """
  expected = """
    HINT TRAILS (3)
      sala #1 (round 0)
        1. Watch the opening scene: learn sala #1 (line 1)
      faro (round 0)
        1. Watch the opening scene: learn faro (line 1)
      llave (round 1)
        1. Watch the opening scene: learn faro (line 1)
        2. Ask Guardia #2 about faro: learn llave ("la [vieja]", line 3)

    UNREACHABLE REPLIES (1)
      line 6: Ask Rosa about muelle #3
        muelle #3 is never highlighted

    BROKEN HIGHLIGHTS (0)

    PROBABLY FORGOTTEN HIGHLIGHTS (2)
      line 5: write [llave]? The player may not know it yet
      line 5: write [muelle \\#3]? The player never learns it

    """
  expect_report(input, 1, expected)
}

test "a script can't send control codes to the terminal" with scenarios {
  with_tool(() => {
    expect run_command("-", input: "[a\u{1b}c]").stdout.contains("  ac (round 0)")
  })
}

test "a character that counts in a name but isn't safe to print is replaced" with scenarios {
  expected = """
    HINT TRAILS (2)
      a (round 0)
        1. Watch the opening scene: learn a (line 1)
      a\u{fffd} (round 0)
        1. Watch the opening scene: learn a\u{fffd} (line 1)
    """
  expect_only_trails(each("[a] [a\u{10fe80}]", "[a] [a\u{10feff}]"), expected)
}
