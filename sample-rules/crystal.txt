rule 17: soak temperature above 1100 °C limits ramp rate to 15 °C/min
rule 30: heating between 1100 °C and 1300 °C limits ramp rate to 5 °C/min
