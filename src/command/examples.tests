// Runs the whole command on the formulas in examples/.
import server/scenarios
import ../main { results, run_on }

const wages: [u8] = embed "../../examples/sueldos.formula"
const resico: [u8] = embed "../../examples/resico.formula"
const rent: [u8] = embed "../../examples/rent.formula"
const annual: [u8] = embed "../../examples/anual.formula"

test "the examples give what was worked out by hand" with scenarios {
  // 1,640.18 + 21.36% of (19,105.80 - 15,487.72), less 1,000
  expect results(wages, "sueldo=15,000 aguinaldo=7,500 retenido=1,000") == ["1,413.00", "0.00"]

  // 371.83 + 10.88% of (8,000 - 6,332.06) is 553.30, less a subsidy of 474.64
  expect results(wages, "sueldo=8,000 aguinaldo=0 retenido=100") == ["0.00", "21.34"]
  expect results(wages, "sueldo=0 aguinaldo=0 retenido=0") == ["0.00", "0.00"]

  // 1% of 10,050 is 100.50, which goes down. Late, it's 101.71 and a surcharge of 4.49.
  expect results(resico, "ingresos=10,050 retenido=0 meses=0 inflacion=1") == ["100"]
  expect results(resico, "ingresos=10,050 retenido=0 meses=3 inflacion=1.012") == ["106"]

  // 10% of (11,700 - 5,000), and 1,500 + 21.36% of 5,000
  expect results(rent, "rent=18,000 costs=0 flat=yes") == ["670.00"]
  expect results(rent, "rent=30,000 costs=5,000 flat=no") == ["2,568.00"]
}

test "the annual return gives what was worked out by hand" with scenarios {
  first = "sueldo.1=180,000 exento.1=5,000 retenido.1=18,000"
  second = "sueldo.2=60,000 exento.2=0 retenido.2=3,500"
  children = "hijos=2 nivel.1=2 colegiatura.1=15,000 nivel.2=3 colegiatura.2=8,400.50"

  // 14,194.54 + 17.92% of (175,000 - 155,229.81) is 17,737.36
  expect results(annual, "patrones=1 {first} hijos=0") == ["0.00", "262.64"]

  // 19,682.13 + 21.36% of (235,000 - 12,900 - 8,400.50 - 185,852.58), less 21,500
  expect results(annual, "patrones=2 {first} {second} {children}") == ["4,130.23", "0.00"]
}

test "each employer's exempt pay mentions the line of that employer's pay" with scenarios {
  rows = run_on(annual, "blank f").stdout.lines().map(row => copy row.trim())
  for (employer, line) in [(1, 3), (2, 8), (3, 15)] {
    expect rows.has("{line}. Patrón {employer}: Sueldo del año")
    expect rows.has("{line + 1}. Patrón {employer}: Parte exenta de la línea {line}")
  }
}

test "a file gives the same sheet or mistake however its lines end" with scenarios {
  ending = each("\r\n", "\r", "\u{2028}", "\u{2029}")
  formula = each(wages, resico, rent).utf8_lossy().replace("\n", " # a comment\n")
  for (text, exit_code) in [(formula, 0), (formula + "oops", 1)] {
    expected = run_on(text, "blank f")
    expect expected.exit_code == exit_code
    expect run_on(text.replace("\n", ending), "blank f") == expected
  }
}
