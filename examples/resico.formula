# Pago mensual en el RESICO. Las cifras son ilustrativas: revise las vigentes antes de usarlas.
title "Pago mensual del Régimen Simplificado de Confianza"

input ingresos "Ingresos cobrados en el mes, sin IVA": money
input retenido "ISR que le retuvieron": money
input meses "Meses de atraso (0 si paga a tiempo)": whole to 60
input inflacion "Factor de actualización (1 si paga a tiempo)": decimals 4 from 1

chart tasa "Tasa mensual"
  from 0:          1%
  from 25,000.01:  1.1%
  from 50,000.01:  1.5%
  from 83,333.34:  2%
  from 208,333.34: 2.5%

let impuesto "ISR del mes" = max(round(ingresos * tasa(ingresos), cents) - retenido, 0)
let actualizado "ISR actualizado" = round(impuesto * inflacion, cents)
let recargos "Recargos" = round(actualizado * meses * 1.47%, cents)
let total "Total" = if meses > 0 then actualizado + recargos else impuesto

# Hasta 50 centavos se baja al peso, y desde 51 se sube.
result pago "Cantidad a pagar, en pesos" = round_half_down(total, pesos)
