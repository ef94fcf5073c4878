# Kiln 2 runs cooler, and takes the quartz inversion slowly.
rule 10: soak temperature must be from 20 °C to 1200 °C
rule 30: heating between 550 °C and 600 °C limits ramp rate to 2 °C/min
