// What the command says of a script with meetings.
import server/scenarios { run_command }
import ../main { expect_only_trails, expect_report, with_tool }

test "a report with meetings" with scenarios {
  input = """
    La lancha te deja bajo el [faro].
    >> Doña Rosa
    Buenas. Cuidado con la [niebla].
    > Doña Rosa: faro
    Lo cuidaba el de la [cueva].
    >> La Pincoya: cueva
    Te esperaba.
    > La Pincoya: niebla
    Ahí viene el [Caleuche].
    """
  expected = """
    HINT TRAILS (4)
      faro (round 0)
        1. Watch the opening scene: learn faro (line 1)
      niebla (round 1)
        1. Watch the opening scene
        2. Meet Doña Rosa: learn niebla (line 3)
      cueva (round 2)
        1. Watch the opening scene: learn faro (line 1)
        2. Meet Doña Rosa
        3. Ask Doña Rosa about faro: learn cueva (line 5)
      Caleuche (round 4)
        1. Watch the opening scene: learn faro (line 1)
        2. Meet Doña Rosa: learn niebla (line 3)
        3. Ask Doña Rosa about faro: learn cueva (line 5)
        4. Meet La Pincoya, knowing cueva
        5. Ask La Pincoya about niebla: learn Caleuche (line 9)

    MEETING TRAILS (2)
      Doña Rosa (round 1)
        1. Watch the opening scene
        2. Meet Doña Rosa
      La Pincoya (round 3)
        1. Watch the opening scene: learn faro (line 1)
        2. Meet Doña Rosa
        3. Ask Doña Rosa about faro: learn cueva (line 5)
        4. Meet La Pincoya, knowing cueva
    """
  expect_only_trails(input, expected)
}

test "a character's earliest meeting is the one in their trail" with scenarios {
  input = """
    Hay un [faro] y un [bote].
    > DON LUCHO: faro
    Toma la [llave].
    >> Don Lucho: llave
    Volviste. Toma [esto|mapa].
    >> don lucho: bote + faro
    >> Don Lucho: faro
    """
  expected = """
    HINT TRAILS (4)
      faro (round 0)
        1. Watch the opening scene: learn faro (line 1)
      bote (round 0)
        1. Watch the opening scene: learn bote (line 1)
      llave (round 2)
        1. Watch the opening scene: learn bote (line 1), faro (line 1)
        2. Meet don lucho, knowing bote + faro
        3. Ask DON LUCHO about faro: learn llave (line 3)
      mapa (round 3)
        1. Watch the opening scene: learn bote (line 1), faro (line 1)
        2. Meet don lucho, knowing bote + faro
        3. Ask DON LUCHO about faro: learn llave (line 3)
        4. Meet Don Lucho, knowing llave: learn mapa ("esto", line 5)

    MEETING TRAILS (1)
      don lucho (round 1)
        1. Watch the opening scene: learn bote (line 1), faro (line 1)
        2. Meet don lucho, knowing bote + faro
    """
  expect_only_trails(input, expected)
}

test "a script with a meeting has MEETING TRAILS, even if nobody can be met" with scenarios {
  input = """
    >> Rosa: faro
    > Rosa: faro

    """
  expected = """
    HINT TRAILS (0)

    MEETING TRAILS (0)

    UNREACHABLE REPLIES (2)
      line 1: Meet Rosa, knowing faro
        faro is never highlighted
      line 2: Ask Rosa about faro
        Rosa has only unreachable meetings, first on line 1
        faro is never highlighted

    BROKEN HIGHLIGHTS (0)

    PROBABLY FORGOTTEN HIGHLIGHTS (0)

    """
  expect_report(input, 1, expected)
  with_tool(() => {
    result = run_command("-", input: ">> X: a")
    expect result.exit_code == 1
    expect result.stdout.starts_with("HINT TRAILS (0)\n\nMEETING TRAILS (0)\n\nUNREACHABLE")
  })
}

test "a misspelled character shows up, and so does one who's only found through their own reply"
    with scenarios {
  input = """
    Sube la [niebla].
    >> Doña Rosa
    > Dona Rosa: niebla
    Busca el [bote].
    >> La Pincoya: cueva
    Mira el [Caleuche].
    > La Pincoya: niebla
    Ven a mi [cueva].
    > La Pincoya: Caleuche + ancla
    """
  expected = """
    HINT TRAILS (1)
      niebla (round 0)
        1. Watch the opening scene: learn niebla (line 1)

    MEETING TRAILS (1)
      Doña Rosa (round 1)
        1. Watch the opening scene
        2. Meet Doña Rosa

    UNREACHABLE REPLIES (4)
      line 3: Ask Dona Rosa about niebla
        Dona Rosa has no meeting
      line 5: Meet La Pincoya, knowing cueva
        cueva is only highlighted in unreachable replies, first on line 8
      line 7: Ask La Pincoya about niebla
        La Pincoya has only unreachable meetings, first on line 5
      line 9: Ask La Pincoya about Caleuche + ancla
        La Pincoya has only unreachable meetings, first on line 5
        Caleuche is only highlighted in unreachable replies, first on line 6
        ancla is never highlighted

    BROKEN HIGHLIGHTS (0)

    PROBABLY FORGOTTEN HIGHLIGHTS (0)

    """
  expect_report(input, 1, expected)
}

test "a greeting is read like a reply, and a character isn't a topic" with scenarios {
  input = """
    >> Rosa
    Mira el [faro] y la [cueva
    >> Lucho: cueva
    > Rosa: Rosa
    """
  expected = """
    HINT TRAILS (1)
      faro (round 1)
        1. Watch the opening scene
        2. Meet Rosa: learn faro (line 2)

    MEETING TRAILS (1)
      Rosa (round 1)
        1. Watch the opening scene
        2. Meet Rosa

    UNREACHABLE REPLIES (2)
      line 3: Meet Lucho, knowing cueva
        cueva is never highlighted
      line 4: Ask Rosa about Rosa
        Rosa is never highlighted

    BROKEN HIGHLIGHTS (1)
      line 2, column 21: this [ is never closed

    PROBABLY FORGOTTEN HIGHLIGHTS (1)
      line 2: write [cueva]? The player never learns it

    """
  expect_report(input, 1, expected)
}
