// Which forgotten highlights the command points out.
import server/scenarios
import ../main { expect_report }

test "a mention is excused only by what every meeting brings" with scenarios {
  input = """
    Hay un [bote] y un [faro].
    >> Rosa
    > Rosa: faro
    Sube con [niebla].
    >> Lucho: niebla
    Toma la [llave] y el [remo].
    >> Lucho: bote
    Toma la [llave]. Viene niebla.
    > Lucho: faro
    Lleva la llave y el remo, que hay niebla.
    >> Pincoya: niebla
    > Pincoya: bote
    Sin niebla no hay remo.
    """
  expected = """
    HINT TRAILS (5)
      bote (round 0)
        1. Watch the opening scene: learn bote (line 1)
      faro (round 0)
        1. Watch the opening scene: learn faro (line 1)
      llave (round 1)
        1. Watch the opening scene: learn bote (line 1)
        2. Meet Lucho, knowing bote: learn llave (line 8)
      niebla (round 2)
        1. Watch the opening scene: learn faro (line 1)
        2. Meet Rosa
        3. Ask Rosa about faro: learn niebla (line 4)
      remo (round 3)
        1. Watch the opening scene: learn faro (line 1)
        2. Meet Rosa
        3. Ask Rosa about faro: learn niebla (line 4)
        4. Meet Lucho, knowing niebla: learn remo (line 6)

    MEETING TRAILS (3)
      Rosa (round 1)
        1. Watch the opening scene
        2. Meet Rosa
      Lucho (round 1)
        1. Watch the opening scene: learn bote (line 1)
        2. Meet Lucho, knowing bote
      Pincoya (round 3)
        1. Watch the opening scene: learn faro (line 1)
        2. Meet Rosa
        3. Ask Rosa about faro: learn niebla (line 4)
        4. Meet Pincoya, knowing niebla

    UNREACHABLE REPLIES (0)

    BROKEN HIGHLIGHTS (0)

    PROBABLY FORGOTTEN HIGHLIGHTS (4)
      line 8: write [niebla]? The player may not know it yet
      line 10: write [remo]? The player may not know it yet
      line 10: write [niebla]? The player may not know it yet
      line 13: write [remo]? The player may not know it yet

    """
  expect_report(input, 0, expected)
}

test "advice names the topic that a mention is spelled as" with scenarios {
  input = """
    [faro]
    > Rosa: faro
    Es del [Sr.Pérez].
    > Lucho: faro
    Busca al Sr. Pérez.
    > Pincoya: Sr. Pérez
    Hola.
    """
  expected = """
    HINT TRAILS (2)
      faro (round 0)
        1. Watch the opening scene: learn faro (line 1)
      Sr.Pérez (round 1)
        1. Watch the opening scene: learn faro (line 1)
        2. Ask Rosa about faro: learn Sr.Pérez (line 3)

    UNREACHABLE REPLIES (1)
      line 6: Ask Pincoya about Sr. Pérez
        Sr. Pérez is never highlighted

    BROKEN HIGHLIGHTS (0)

    PROBABLY FORGOTTEN HIGHLIGHTS (1)
      line 5: write [Sr. Pérez]? The player never learns it

    """
  expect_report(input, 1, expected)
}

test "a mention that is spelled as no topic goes to the first that it fits" with scenarios {
  input = """
    [faro]
    > Rosa: faro
    Es del [Sr.Pérez].
    > Lucho: faro
    Busca al Sr . Pérez, o al SR. PÉREZ.
    > Pincoya: Sr. Pérez

    """
  expected = """
    HINT TRAILS (2)
      faro (round 0)
        1. Watch the opening scene: learn faro (line 1)
      Sr.Pérez (round 1)
        1. Watch the opening scene: learn faro (line 1)
        2. Ask Rosa about faro: learn Sr.Pérez (line 3)

    UNREACHABLE REPLIES (1)
      line 6: Ask Pincoya about Sr. Pérez
        Sr. Pérez is never highlighted

    BROKEN HIGHLIGHTS (0)

    PROBABLY FORGOTTEN HIGHLIGHTS (2)
      line 5: write [Sr . Pérez|Sr.Pérez]? The player may not know it yet
      line 5: write [SR. PÉREZ]? The player never learns it

    """
  expect_report(input, 1, expected)
}

test "advice covers a long wording and the longest name, but not a short wording or a plural"
    with scenarios {
  input = """
    Hay un [faro] y un [bote].
    > Rosa: faro
    Busca a [mi compadre|farero], y a [ella|Pincoya]. Toma la [llave].
    > Lucho: bote
    Ella y Mi Compadre perdieron la llave del faro. Pregunta al farero por las llaves.
    > Lucho: llave del faro

    """
  expected = """
    HINT TRAILS (5)
      faro (round 0)
        1. Watch the opening scene: learn faro (line 1)
      bote (round 0)
        1. Watch the opening scene: learn bote (line 1)
      farero (round 1)
        1. Watch the opening scene: learn faro (line 1)
        2. Ask Rosa about faro: learn farero ("mi compadre", line 3)
      Pincoya (round 1)
        1. Watch the opening scene: learn faro (line 1)
        2. Ask Rosa about faro: learn Pincoya ("ella", line 3)
      llave (round 1)
        1. Watch the opening scene: learn faro (line 1)
        2. Ask Rosa about faro: learn llave (line 3)

    UNREACHABLE REPLIES (1)
      line 6: Ask Lucho about llave del faro
        llave del faro is never highlighted

    BROKEN HIGHLIGHTS (0)

    PROBABLY FORGOTTEN HIGHLIGHTS (2)
      line 5: write [Mi Compadre|farero]? The player may not know it yet
      line 5: write [llave del faro]? The player never learns it

    """
  expect_report(input, 1, expected)
}
