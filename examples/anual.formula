# Declaración anual. Las cifras son ilustrativas: revise las vigentes antes de usarlas.
title "Declaración anual por sueldos y salarios"

input patrones "Patrones que tuvo en el año": whole from 1 to 3
input hijos "Hijos por los que pagó colegiatura": whole to 4

each patrones "Patrón"
  input sueldo "Sueldo del año": money
  input exento "Parte exenta de la línea {sueldo}": money
  input retenido "ISR que le retuvo": money
  let gravado "Sueldo gravado" = max(sueldo - exento, 0)
end

chart tope "Tope de colegiatura por nivel"
  from 0: 14,200
  from 2: 12,900
  from 3: 19,900
  from 4: 24,500

each hijos "Hijo"
  input nivel "Nivel (1 preescolar, 2 primaria, 3 secundaria, 4 bachillerato)": whole from 1 to 4
  input colegiatura "Colegiatura pagada": money
  let deducible "Colegiatura deducible" = min(colegiatura, tope(nivel))
end

brackets tarifa "Tarifa anual"
  from 0.01:         0            + 1.92%
  from 8,952.50:     171.88       + 6.40%
  from 75,984.56:    4,461.94     + 10.88%
  from 133,536.08:   10,723.55    + 16%
  from 155,229.81:   14,194.54    + 17.92%
  from 185,852.58:   19,682.13    + 21.36%
  from 374,837.89:   60,049.40    + 23.52%
  from 590,796.00:   110,842.74   + 30%
  from 1,127,926.85: 271,981.99   + 32%
  from 1,503,902.47: 392,294.17   + 34%
  from 4,511,707.38: 1,414,947.85 + 35%

let retenciones "Total de ISR retenido" = sum(retenido)
let ingresos "Total de sueldos gravados" = sum(gravado)
let colegiaturas "Total de colegiaturas deducibles" = sum(deducible)
let base "Base gravable" = max(ingresos - colegiaturas, 0)
let isr "ISR del año" = round(tarifa(base), cents)

result a_cargo "ISR por pagar" = max(isr - retenciones, 0)
result a_favor "Saldo a favor" = max(retenciones - isr, 0)
