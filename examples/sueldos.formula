# ISR mensual de un salario. Las cifras son ilustrativas: revise las vigentes antes de usarlas.
title "ISR mensual por sueldos y salarios"

input sueldo "Sueldo del mes": money
input aguinaldo "Aguinaldo recibido en el mes": money
input retenido "ISR que ya le retuvieron": money

let uma = 113.14

brackets tarifa "Tarifa mensual"
  from 0.01:       0          + 1.92%
  from 746.05:     14.32      + 6.40%
  from 6,332.06:   371.83     + 10.88%
  from 11,128.02:  893.63     + 16%
  from 12,935.83:  1,182.88   + 17.92%
  from 15,487.72:  1,640.18   + 21.36%
  from 31,236.50:  5,004.12   + 23.52%
  from 49,233.01:  9,236.89   + 30%
  from 93,993.91:  22,665.17  + 32%
  from 125,325.21: 32,691.18  + 34%
  from 375,975.62: 117,912.32 + 35%

let exento "Aguinaldo exento (hasta 30 UMA)" = min(aguinaldo, 30 * uma)
let base "Ingreso gravable" = sueldo + (aguinaldo - exento)
let isr "ISR según la tarifa" = round(tarifa(base), cents)
let subsidio "Subsidio para el empleo" = if base <= 10,171 then round(uma * 30.4 * 13.8%, cents) else 0
let causado "ISR del mes" = max(isr - subsidio, 0)

result a_cargo "ISR por pagar" = max(causado - retenido, 0)
result a_favor "Saldo a favor" = max(retenido - causado, 0)
