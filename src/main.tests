// These tests run the real main on a simulated machine.
import server/scenarios { CommandResult, run_command, write_file }
import ./games { Game }
import ./report { whole_report }

fn with_tool(scene: fn()) { scenarios.run(main, autostart: false, scene) }

// Gives the script as a file, and then on standard input.
fn expect_report(script: Str, exit_code: Int, stdout: Str) {
  with_tool(() => {
    write_file("guion.txt", script)
    expect run_command("guion.txt") == CommandResult { exit_code, stdout }
    expect run_command("-", input: script) == CommandResult { exit_code, stdout }
  })
}

const nothing_to_mend =
  "UNREACHABLE REPLIES (0)\n\nBROKEN HIGHLIGHTS (0)\n\nPROBABLY FORGOTTEN HIGHLIGHTS (0)\n"

// The report has these trails, and its other sections are empty.
fn expect_only_trails(script: Str, trails: Str) {
  expect_report(script, 0, "{trails}\n\n{nothing_to_mend}")
}

// The script gets no report, and each of these lines is named with this message.
fn expect_refusal(script: Str, lines: [Int], message: Str) {
  stderr = lines.map(line => "keyword-trail: line {line}: {message}\n").join("")
  with_tool(() => {
    expect run_command("-", input: script) == CommandResult { exit_code: 2, stderr }
  })
}

// Returns the lines under one of the report's titles.
fn section(output: Str, title: Str) -> List<Text> {
  found = output.split_text("\n\n").first_where(part => part.starts_with(title))
    else panic("the report has every section")
  found.lines()[1..].map(line => "{line}")
}

test "the whole report" with scenarios {
  input = """
    El [faro] y la [niebla].
    > Rosa: faro
    Pregunta por [mi compadre|farero] y su [llave.
    > Lucho: farero + niebla
    Anda al [BOTE|bote].
    > Lucho: llave + faro
    Abre la [cueva] de Mi Compadre, en bote.
    > Rosa: cueva
    """
  expected = """
    HINT TRAILS (4)
      faro (round 0)
        1. Watch the opening scene: learn faro (line 1)
      niebla (round 0)
        1. Watch the opening scene: learn niebla (line 1)
      farero (round 1)
        1. Watch the opening scene: learn faro (line 1)
        2. Ask Rosa about faro: learn farero ("mi compadre", line 3)
      bote (round 2)
        1. Watch the opening scene: learn faro (line 1), niebla (line 1)
        2. Ask Rosa about faro: learn farero ("mi compadre", line 3)
        3. Ask Lucho about farero + niebla: learn bote (line 5)

    UNREACHABLE REPLIES (2)
      line 6: Ask Lucho about llave + faro
        llave is never highlighted
      line 8: Ask Rosa about cueva
        cueva is only highlighted in unreachable replies, first on line 7

    BROKEN HIGHLIGHTS (1)
      line 3, column 40: this [ is never closed

    PROBABLY FORGOTTEN HIGHLIGHTS (3)
      line 3: write [llave]? The player never learns it
      line 7: write [Mi Compadre|farero]? The player may not know it yet
      line 7: write [bote]? The player may not know it yet

    """
  expect_report(input, 1, expected)
}

const caleta: Str = embed "../examples/caleta.txt"

test "the example gets the report that README.md shows" with scenarios {
  expected = """
    HINT TRAILS (4)
      faro (round 0)
        1. Watch the opening scene: learn faro (line 2)
      niebla (round 0)
        1. Watch the opening scene: learn niebla (line 2)
      farero (round 1)
        1. Watch the opening scene: learn faro (line 2)
        2. Ask Doña Rosa about faro: learn farero ("mi compadre", line 5)
      bote (round 2)
        1. Watch the opening scene: learn faro (line 2), niebla (line 2)
        2. Ask Doña Rosa about faro: learn farero ("mi compadre", line 5)
        3. Ask Don Lucho about farero + niebla: learn bote (line 8)

    UNREACHABLE REPLIES (2)
      line 10: Ask Don Lucho about llave
        llave is never highlighted
      line 13: Ask La Pincoya about Caleuche + cueva
        Caleuche is never highlighted
        cueva is only highlighted in unreachable replies, first on line 11

    BROKEN HIGHLIGHTS (1)
      line 8, column 62: this [ is never closed

    PROBABLY FORGOTTEN HIGHLIGHTS (2)
      line 5: write [Caleuche]? The player never learns it
      line 8: write [llave]? The player never learns it

    """
  expect_report(caleta, 1, expected)
}

test "a report with meetings" with scenarios {
  input = """
    La lancha te deja bajo el [faro].
    >> Doña Rosa
    Buenas. Cuidado con la [niebla].
    > Doña Rosa: faro
    Lo cuidaba el de la [cueva].
    >> La Pincoya: cueva
    Te esperaba.
    > La Pincoya: niebla
    Ahí viene el [Caleuche].
    """
  expected = """
    HINT TRAILS (4)
      faro (round 0)
        1. Watch the opening scene: learn faro (line 1)
      niebla (round 1)
        1. Watch the opening scene
        2. Meet Doña Rosa: learn niebla (line 3)
      cueva (round 2)
        1. Watch the opening scene: learn faro (line 1)
        2. Meet Doña Rosa
        3. Ask Doña Rosa about faro: learn cueva (line 5)
      Caleuche (round 4)
        1. Watch the opening scene: learn faro (line 1)
        2. Meet Doña Rosa: learn niebla (line 3)
        3. Ask Doña Rosa about faro: learn cueva (line 5)
        4. Meet La Pincoya, knowing cueva
        5. Ask La Pincoya about niebla: learn Caleuche (line 9)

    MEETING TRAILS (2)
      Doña Rosa (round 1)
        1. Watch the opening scene
        2. Meet Doña Rosa
      La Pincoya (round 3)
        1. Watch the opening scene: learn faro (line 1)
        2. Meet Doña Rosa
        3. Ask Doña Rosa about faro: learn cueva (line 5)
        4. Meet La Pincoya, knowing cueva
    """
  expect_only_trails(input, expected)
}

test "a character's earliest meeting is the one in their trail" with scenarios {
  input = """
    Hay un [faro] y un [bote].
    > DON LUCHO: faro
    Toma la [llave].
    >> Don Lucho: llave
    Volviste. Toma [esto|mapa].
    >> don lucho: bote + faro
    >> Don Lucho: faro
    """
  expected = """
    HINT TRAILS (4)
      faro (round 0)
        1. Watch the opening scene: learn faro (line 1)
      bote (round 0)
        1. Watch the opening scene: learn bote (line 1)
      llave (round 2)
        1. Watch the opening scene: learn bote (line 1), faro (line 1)
        2. Meet don lucho, knowing bote + faro
        3. Ask DON LUCHO about faro: learn llave (line 3)
      mapa (round 3)
        1. Watch the opening scene: learn bote (line 1), faro (line 1)
        2. Meet don lucho, knowing bote + faro
        3. Ask DON LUCHO about faro: learn llave (line 3)
        4. Meet Don Lucho, knowing llave: learn mapa ("esto", line 5)

    MEETING TRAILS (1)
      don lucho (round 1)
        1. Watch the opening scene: learn bote (line 1), faro (line 1)
        2. Meet don lucho, knowing bote + faro
    """
  expect_only_trails(input, expected)
}

test "a misspelled character shows up, and so does one who's only found through their own reply"
    with scenarios {
  input = """
    Sube la [niebla].
    >> Doña Rosa
    > Dona Rosa: niebla
    Busca el [bote].
    >> La Pincoya: cueva
    Mira el [Caleuche].
    > La Pincoya: niebla
    Ven a mi [cueva].
    > La Pincoya: Caleuche + ancla
    """
  expected = """
    HINT TRAILS (1)
      niebla (round 0)
        1. Watch the opening scene: learn niebla (line 1)

    MEETING TRAILS (1)
      Doña Rosa (round 1)
        1. Watch the opening scene
        2. Meet Doña Rosa

    UNREACHABLE REPLIES (4)
      line 3: Ask Dona Rosa about niebla
        Dona Rosa has no meeting
      line 5: Meet La Pincoya, knowing cueva
        cueva is only highlighted in unreachable replies, first on line 8
      line 7: Ask La Pincoya about niebla
        La Pincoya has only unreachable meetings, first on line 5
      line 9: Ask La Pincoya about Caleuche + ancla
        La Pincoya has only unreachable meetings, first on line 5
        Caleuche is only highlighted in unreachable replies, first on line 6
        ancla is never highlighted

    BROKEN HIGHLIGHTS (0)

    PROBABLY FORGOTTEN HIGHLIGHTS (0)

    """
  expect_report(input, 1, expected)
}

test "a greeting is read like a reply, and a character isn't a topic" with scenarios {
  input = """
    >> Rosa
    Mira el [faro] y la [cueva
    >> Lucho: cueva
    > Rosa: Rosa
    """
  expected = """
    HINT TRAILS (1)
      faro (round 1)
        1. Watch the opening scene
        2. Meet Rosa: learn faro (line 2)

    MEETING TRAILS (1)
      Rosa (round 1)
        1. Watch the opening scene
        2. Meet Rosa

    UNREACHABLE REPLIES (2)
      line 3: Meet Lucho, knowing cueva
        cueva is never highlighted
      line 4: Ask Rosa about Rosa
        Rosa is never highlighted

    BROKEN HIGHLIGHTS (1)
      line 2, column 21: this [ is never closed

    PROBABLY FORGOTTEN HIGHLIGHTS (1)
      line 2: write [cueva]? The player never learns it

    """
  expect_report(input, 1, expected)
}

test "a mention is excused only by what every meeting brings" with scenarios {
  input = """
    Hay un [bote] y un [faro].
    >> Rosa
    > Rosa: faro
    Sube con [niebla].
    >> Lucho: niebla
    Toma la [llave] y el [remo].
    >> Lucho: bote
    Toma la [llave]. Viene niebla.
    > Lucho: faro
    Lleva la llave y el remo, que hay niebla.
    >> Pincoya: niebla
    > Pincoya: bote
    Sin niebla no hay remo.
    """
  expected = """
    HINT TRAILS (5)
      bote (round 0)
        1. Watch the opening scene: learn bote (line 1)
      faro (round 0)
        1. Watch the opening scene: learn faro (line 1)
      llave (round 1)
        1. Watch the opening scene: learn bote (line 1)
        2. Meet Lucho, knowing bote: learn llave (line 8)
      niebla (round 2)
        1. Watch the opening scene: learn faro (line 1)
        2. Meet Rosa
        3. Ask Rosa about faro: learn niebla (line 4)
      remo (round 3)
        1. Watch the opening scene: learn faro (line 1)
        2. Meet Rosa
        3. Ask Rosa about faro: learn niebla (line 4)
        4. Meet Lucho, knowing niebla: learn remo (line 6)

    MEETING TRAILS (3)
      Rosa (round 1)
        1. Watch the opening scene
        2. Meet Rosa
      Lucho (round 1)
        1. Watch the opening scene: learn bote (line 1)
        2. Meet Lucho, knowing bote
      Pincoya (round 3)
        1. Watch the opening scene: learn faro (line 1)
        2. Meet Rosa
        3. Ask Rosa about faro: learn niebla (line 4)
        4. Meet Pincoya, knowing niebla

    UNREACHABLE REPLIES (0)

    BROKEN HIGHLIGHTS (0)

    PROBABLY FORGOTTEN HIGHLIGHTS (4)
      line 8: write [niebla]? The player may not know it yet
      line 10: write [remo]? The player may not know it yet
      line 10: write [niebla]? The player may not know it yet
      line 13: write [remo]? The player may not know it yet

    """
  expect_report(input, 0, expected)
}

test "a trail finishes with one character before it meets the next" with scenarios {
  input = """
    Mira el [faro].
    >> Rosa
    >> Lucho
    > Rosa: faro
    Toma la [llave].
    > Lucho: llave
    Abre la [cueva].
    """
  expected = """
    HINT TRAILS (3)
      faro (round 0)
        1. Watch the opening scene: learn faro (line 1)
      llave (round 2)
        1. Watch the opening scene: learn faro (line 1)
        2. Meet Rosa
        3. Ask Rosa about faro: learn llave (line 5)
      cueva (round 3)
        1. Watch the opening scene: learn faro (line 1)
        2. Meet Rosa
        3. Ask Rosa about faro: learn llave (line 5)
        4. Meet Lucho
        5. Ask Lucho about llave: learn cueva (line 7)

    MEETING TRAILS (2)
      Rosa (round 1)
        1. Watch the opening scene
        2. Meet Rosa
      Lucho (round 1)
        1. Watch the opening scene
        2. Meet Lucho
    """
  expect_only_trails(input, expected)
}

test "steps are grouped in a script with no meeting, and topics are listed as they're then needed"
    with scenarios {
  input = """
    Hay un [faro] y un [bote].
    > Rosa: faro
    Pregunta por el [farero].
    > Lucho: bote
    Le falta un [remo].
    > Lucho: remo
    Lo cambié por un [mapa].
    > Rosa: farero
    Dejó esta [llave].
    > Pincoya: llave + mapa
    Ahí viene el [Caleuche].
    """
  expected = """
    HINT TRAILS (7)
      faro (round 0)
        1. Watch the opening scene: learn faro (line 1)
      bote (round 0)
        1. Watch the opening scene: learn bote (line 1)
      farero (round 1)
        1. Watch the opening scene: learn faro (line 1)
        2. Ask Rosa about faro: learn farero (line 3)
      remo (round 1)
        1. Watch the opening scene: learn bote (line 1)
        2. Ask Lucho about bote: learn remo (line 5)
      mapa (round 2)
        1. Watch the opening scene: learn bote (line 1)
        2. Ask Lucho about bote: learn remo (line 5)
        3. Ask Lucho about remo: learn mapa (line 7)
      llave (round 2)
        1. Watch the opening scene: learn faro (line 1)
        2. Ask Rosa about faro: learn farero (line 3)
        3. Ask Rosa about farero: learn llave (line 9)
      Caleuche (round 3)
        1. Watch the opening scene: learn bote (line 1), faro (line 1)
        2. Ask Lucho about bote: learn remo (line 5)
        3. Ask Lucho about remo: learn mapa (line 7)
        4. Ask Rosa about faro: learn farero (line 3)
        5. Ask Rosa about farero: learn llave (line 9)
        6. Ask Pincoya about llave + mapa: learn Caleuche (line 11)
    """
  expect_only_trails(input, expected)
}

test "characters go in the order of their last steps" with scenarios {
  input = """
    Sube la [niebla].
    >> Lucho
    Cuida mi [bote].
    >> Rosa
    > Rosa: niebla
    Busca a [mi compadre|farero].
    > Lucho: farero + bote
    Se fue a la [cueva].
    """
  expected = """
    HINT TRAILS (4)
      niebla (round 0)
        1. Watch the opening scene: learn niebla (line 1)
      bote (round 1)
        1. Watch the opening scene
        2. Meet Lucho: learn bote (line 3)
      farero (round 2)
        1. Watch the opening scene: learn niebla (line 1)
        2. Meet Rosa
        3. Ask Rosa about niebla: learn farero ("mi compadre", line 6)
      cueva (round 3)
        1. Watch the opening scene: learn niebla (line 1)
        2. Meet Rosa
        3. Ask Rosa about niebla: learn farero ("mi compadre", line 6)
        4. Meet Lucho: learn bote (line 3)
        5. Ask Lucho about farero + bote: learn cueva (line 8)

    MEETING TRAILS (2)
      Lucho (round 1)
        1. Watch the opening scene
        2. Meet Lucho
      Rosa (round 1)
        1. Watch the opening scene
        2. Meet Rosa
    """
  expect_only_trails(input, expected)
}

test "a character's spellings make one group, and each step keeps its own" with scenarios {
  input = """
    Hay un [faro] y un [bote].
    > Doña Rosa: faro
    Toma la [llave].
    > Dona Rosa: bote
    Toma el [remo].
    > DOÑA  ROSA: llave + remo
    Abre la [cueva].
    """
  expected = """
    HINT TRAILS (5)
      faro (round 0)
        1. Watch the opening scene: learn faro (line 1)
      bote (round 0)
        1. Watch the opening scene: learn bote (line 1)
      llave (round 1)
        1. Watch the opening scene: learn faro (line 1)
        2. Ask Doña Rosa about faro: learn llave (line 3)
      remo (round 1)
        1. Watch the opening scene: learn bote (line 1)
        2. Ask Dona Rosa about bote: learn remo (line 5)
      cueva (round 2)
        1. Watch the opening scene: learn bote (line 1), faro (line 1)
        2. Ask Dona Rosa about bote: learn remo (line 5)
        3. Ask Doña Rosa about faro: learn llave (line 3)
        4. Ask DOÑA ROSA about llave + remo: learn cueva (line 7)
    """
  expect_only_trails(input, expected)
}

test "a meeting's trail is grouped too" with scenarios {
  input = """
    >> Rosa
    Mira el [faro].
    >> Lucho
    Mira el [bote].
    > Rosa: faro
    Toma la [llave].
    > Lucho: bote
    Toma el [remo].
    >> La Pincoya: remo + llave
    Te esperaba.
    """
  expected = """
    HINT TRAILS (4)
      faro (round 1)
        1. Watch the opening scene
        2. Meet Rosa: learn faro (line 2)
      bote (round 1)
        1. Watch the opening scene
        2. Meet Lucho: learn bote (line 4)
      llave (round 2)
        1. Watch the opening scene
        2. Meet Rosa: learn faro (line 2)
        3. Ask Rosa about faro: learn llave (line 6)
      remo (round 2)
        1. Watch the opening scene
        2. Meet Lucho: learn bote (line 4)
        3. Ask Lucho about bote: learn remo (line 8)

    MEETING TRAILS (3)
      Rosa (round 1)
        1. Watch the opening scene
        2. Meet Rosa
      Lucho (round 1)
        1. Watch the opening scene
        2. Meet Lucho
      La Pincoya (round 3)
        1. Watch the opening scene
        2. Meet Rosa: learn faro (line 2)
        3. Ask Rosa about faro: learn llave (line 6)
        4. Meet Lucho: learn bote (line 4)
        5. Ask Lucho about bote: learn remo (line 8)
        6. Meet La Pincoya, knowing remo + llave
    """
  expect_only_trails(input, expected)
}

test "a character's two meetings come together, in a script that has faults too" with scenarios {
  input = """
    Hay un [faro].
    >> Lucho: faro
    Mira la [niebla].
    >> Rosa
    > Rosa: faro
    Toma la [llave] del bote.
    >> lucho: llave + niebla
    Sube al [bote], con el [remo.
    > Lucho: remo
    Rema.
    """
  expected = """
    HINT TRAILS (4)
      faro (round 0)
        1. Watch the opening scene: learn faro (line 1)
      niebla (round 1)
        1. Watch the opening scene: learn faro (line 1)
        2. Meet Lucho, knowing faro: learn niebla (line 3)
      llave (round 2)
        1. Watch the opening scene: learn faro (line 1)
        2. Meet Rosa
        3. Ask Rosa about faro: learn llave (line 6)
      bote (round 3)
        1. Watch the opening scene: learn faro (line 1)
        2. Meet Rosa
        3. Ask Rosa about faro: learn llave (line 6)
        4. Meet Lucho, knowing faro: learn niebla (line 3)
        5. Meet lucho, knowing llave + niebla: learn bote (line 8)

    MEETING TRAILS (2)
      Lucho (round 1)
        1. Watch the opening scene: learn faro (line 1)
        2. Meet Lucho, knowing faro
      Rosa (round 1)
        1. Watch the opening scene
        2. Meet Rosa

    UNREACHABLE REPLIES (1)
      line 9: Ask Lucho about remo
        remo is never highlighted

    BROKEN HIGHLIGHTS (1)
      line 8, column 24: this [ is never closed

    PROBABLY FORGOTTEN HIGHLIGHTS (2)
      line 6: write [bote]? The player may not know it yet
      line 8: write [remo]? The player never learns it

    """
  expect_report(input, 1, expected)
}

test "a trail that wouldn't work with one visit each comes back to a character" with scenarios {
  input = """
    Mira el [faro].
    >> Rosa
    >> Lucho
    > Rosa: faro
    Toma la [llave].
    > Lucho: llave
    Toma el [remo].
    > Rosa: remo
    Abre la [cueva].
    """
  expected = """
      cueva (round 4)
        1. Watch the opening scene: learn faro (line 1)
        2. Meet Rosa
        3. Ask Rosa about faro: learn llave (line 5)
        4. Meet Lucho
        5. Ask Lucho about llave: learn remo (line 7)
        6. Ask Rosa about remo: learn cueva (line 9)
    """
  with_tool(() => {
    result = run_command("-", input: input)
    expect result.exit_code == 0
    expect section(result.stdout, "HINT TRAILS").last_items(7).join("\n") == expected
  })
}

test "replies that are heard together make one step" with scenarios {
  input = """
    [faro] y [niebla]
    > Rosa: faro
    [llave]
    > Rosa: niebla
    [mapa]
    > ROSA: faro
    [remo]
    > Lucho: remo + mapa + llave
    [cueva]
    """
  expected = """
    HINT TRAILS (6)
      faro (round 0)
        1. Watch the opening scene: learn faro (line 1)
      niebla (round 0)
        1. Watch the opening scene: learn niebla (line 1)
      llave (round 1)
        1. Watch the opening scene: learn faro (line 1)
        2. Ask Rosa about faro: learn llave (line 3)
      mapa (round 1)
        1. Watch the opening scene: learn niebla (line 1)
        2. Ask Rosa about niebla: learn mapa (line 5)
      remo (round 1)
        1. Watch the opening scene: learn faro (line 1)
        2. Ask ROSA about faro: learn remo (line 7)
      cueva (round 2)
        1. Watch the opening scene: learn faro (line 1), niebla (line 1)
        2. Ask Rosa about faro: learn remo (line 7), llave (line 3)
        3. Ask Rosa about niebla: learn mapa (line 5)
        4. Ask Lucho about remo + mapa + llave: learn cueva (line 9)
    """
  expect_only_trails(input, expected)
}

test "meetings that are heard together make one step" with scenarios {
  input = """
    >> Rosa
    [llave]
    >> Rosa
    [remo]
    > Rosa: llave + remo
    [cueva]
    """
  expected = """
    HINT TRAILS (3)
      llave (round 1)
        1. Watch the opening scene
        2. Meet Rosa: learn llave (line 2)
      remo (round 1)
        1. Watch the opening scene
        2. Meet Rosa: learn remo (line 4)
      cueva (round 2)
        1. Watch the opening scene
        2. Meet Rosa: learn llave (line 2), remo (line 4)
        3. Ask Rosa about llave + remo: learn cueva (line 6)

    MEETING TRAILS (1)
      Rosa (round 1)
        1. Watch the opening scene
        2. Meet Rosa
    """
  expect_only_trails(input, expected)
}

test "a step stands where the first of its replies does, even if the trail comes back"
    with scenarios {
  input = """
    [faro] y [bote]
    > Rosa: faro + bote
    [llave]
    > ROSA: bote + faro
    [remo]
    > Lucho: llave
    [mapa]
    > Rosa: remo + mapa
    [cueva]
    """
  expected = """
      cueva (round 3)
        1. Watch the opening scene: learn faro (line 1), bote (line 1)
        2. Ask Rosa about faro + bote: learn llave (line 3), remo (line 5)
        3. Ask Lucho about llave: learn mapa (line 7)
        4. Ask Rosa about remo + mapa: learn cueva (line 9)
    """
  with_tool(() => {
    result = run_command("-", input: input)
    expect section(result.stdout, "HINT TRAILS").last_items(5).join("\n") == expected
  })
}

test "advice names the topic that a mention is spelled as" with scenarios {
  input = """
    [faro]
    > Rosa: faro
    Es del [Sr.Pérez].
    > Lucho: faro
    Busca al Sr. Pérez.
    > Pincoya: Sr. Pérez
    Hola.
    """
  expected = """
    HINT TRAILS (2)
      faro (round 0)
        1. Watch the opening scene: learn faro (line 1)
      Sr.Pérez (round 1)
        1. Watch the opening scene: learn faro (line 1)
        2. Ask Rosa about faro: learn Sr.Pérez (line 3)

    UNREACHABLE REPLIES (1)
      line 6: Ask Pincoya about Sr. Pérez
        Sr. Pérez is never highlighted

    BROKEN HIGHLIGHTS (0)

    PROBABLY FORGOTTEN HIGHLIGHTS (1)
      line 5: write [Sr. Pérez]? The player never learns it

    """
  expect_report(input, 1, expected)
}

test "a script with a meeting has MEETING TRAILS, even if nobody can be met" with scenarios {
  with_tool(() => {
    result = run_command("-", input: ">> X: a")
    expect result.exit_code == 1
    expect result.stdout.starts_with("HINT TRAILS (0)\n\nMEETING TRAILS (0)\n\nUNREACHABLE")
  })
}

test "exit codes and errors" with scenarios {
  with_tool(() => {
    write_file("game.txt", "[a]\n> X: a\n")
    expect run_command("game.txt").exit_code == 0
    expect run_command("-", input: "").exit_code == 0

    // A mention is only advice.
    expect run_command("-", input: "[a] b\n> X: a\n[b]").exit_code == 0
    expect run_command("-", input: "[a").exit_code == 1
    expect run_command("-", input: "> X: a").exit_code == 1
    expect run_command("").exit_code == 2
    expect run_command("x")
      == CommandResult { exit_code: 2, stderr: "keyword-trail: \"x\": no such file or folder\n" }
    expect run_command("-", input: "[a]\n> X:") == CommandResult {
      exit_code: 2,
      stderr: "keyword-trail: line 2: the heading is missing a topic\n",
    }
  })
}

test "a bracket in a heading's character is refused with its line" with scenarios {
  input = "Hay un [faro].\nY nada más.\n> Rosa [enojada: faro\nVete.\n"
  expect_refusal(input, [3], "a heading's character is written without [ or ]")
}

test "a meeting with a colon and no topic is refused with its line" with scenarios {
  expect_refusal("Hay un [faro].\n>> Rosa:\nHola.\n", [2], "the heading is missing a topic")
}

const lost_heading =
  "this reads like a heading: put it on its own line after >, or else end it with a full stop"

test "a heading that has lost its > is refused with its line" with scenarios {
  input = """
    [faro] y [tesoro]
    > Rosa: faro
    Hola.
    Lucho: tesoro
    Toma la [llave].
    > Lucho: llave
    Es tuya.
    """
  expect_refusal(input, [4], lost_heading)
}

test "a heading that's joined to a line of dialogue is refused with its line" with scenarios {
  input = """
    [faro] y [niebla]
    >> Rosa
    >> Don Lucho
    > Rosa: faro
    Hola.> DON LUCHO: niebla + faro
    Toma la [llave].
    """
  expect_refusal(input, [5], lost_heading)
}

const mark_in_note =
  `a [ in a note would count as dialogue: put the note on its own line, or else write \#`

test "a note that holds a highlight is refused with its line" with scenarios {
  input = """
    [faro]
    > Rosa: faro
    Hola. # TODO dar la [llave]
    > Lucho: llave
    """
  expect_refusal(input, [3], mark_in_note)
}

test "what only resembles a heading or a note stays dialogue" with scenarios {
  input = """
    [faro]
    > Rosa: faro
    Rosa: faro.
    Letrero: faro
    \\> Rosa: faro
    En la sala #1 hay una [llave]. # revisar
    Marca \\# y pide el [remo].
    """
  expected = """
    HINT TRAILS (3)
      faro (round 0)
        1. Watch the opening scene: learn faro (line 1)
      llave (round 1)
        1. Watch the opening scene: learn faro (line 1)
        2. Ask Rosa about faro: learn llave (line 6)
      remo (round 1)
        1. Watch the opening scene: learn faro (line 1)
        2. Ask Rosa about faro: learn remo (line 7)
    """
  expect_only_trails(input, expected)
}

test "an escaped >> starts no meeting" with scenarios {
  input = "Hay un [faro].\n> Rosa: faro\n\\>> Lucho: dice el letrero del [bote].\n"
  expected = """
    HINT TRAILS (2)
      faro (round 0)
        1. Watch the opening scene: learn faro (line 1)
      bote (round 1)
        1. Watch the opening scene: learn faro (line 1)
        2. Ask Rosa about faro: learn bote (line 3)
    """
  expect_only_trails(input, expected)
}

test "a script can't send control codes to the terminal" with scenarios {
  with_tool(() => {
    expect run_command("-", input: "[a\u{1b}c]").stdout.contains("  ac (round 0)")
  })
}

test "names are printed as the player sees them, and advice as it's written" with scenarios {
  input = """
    La [sala \\#1] y el [faro\u{200e}].
    > Guardia \\#2: faro
    Toma [la \\[vieja\\]|llave].
    > Rosa: sala #1
    Busca la lla\u{200e}ve en el muelle \\#3.
    > Rosa: muelle \\#3
    """
  expected = """
    HINT TRAILS (3)
      sala #1 (round 0)
        1. Watch the opening scene: learn sala #1 (line 1)
      faro (round 0)
        1. Watch the opening scene: learn faro (line 1)
      llave (round 1)
        1. Watch the opening scene: learn faro (line 1)
        2. Ask Guardia #2 about faro: learn llave ("la [vieja]", line 3)

    UNREACHABLE REPLIES (1)
      line 6: Ask Rosa about muelle #3
        muelle #3 is never highlighted

    BROKEN HIGHLIGHTS (0)

    PROBABLY FORGOTTEN HIGHLIGHTS (2)
      line 5: write [llave]? The player may not know it yet
      line 5: write [muelle \\#3]? The player never learns it

    """
  expect_report(input, 1, expected)
}

// report.tests and mentions.tests check what the other sections say.
test "a game gets its whole report, and fails just if it has a fault" (seed: u64) with scenarios {
  game = Game(seed, with_meetings: each(false, true))
  whole = whole_report(game.text)
  player = game.play()
  is_sound = game.complaints.is_empty() and player.heard.size == game.scenes.size
  with_tool(() => {
    expect run_command("-", input: game.text)
      == CommandResult { exit_code: if is_sound { 0 } else { 1 }, stdout: whole }
  })

  expect section(whole, "HINT TRAILS").count(line => not line.starts_with("    "))
    == player.known.size
  expect whole.contains("MEETING TRAILS") == game.has_meetings()
  expect section(whole, "BROKEN HIGHLIGHTS")
    == game.complaints.map(each => "  line {each.line}, column {each.column}: {each.message}")
}
