rule 9: ramp rate must be from 0.1 °C/min to 27 °F/min
rule 10: soak temperature must be from 68 °F to 2372 °F
rule 11: hold time must be from 0 s to 720 min
rule 12: mixer speed must be from 10 rpm to 1500 rpm
rule 13: deflocculant must be from 0 % to 1 %
rule 14: binder must be from 0 % to 5 %
rule 15: fiber must be from 0 % to 3 %
rule 16: pore former must be from 0 % to 20 %
rule 20: binder above 3 % limits ramp rate to 2 °C/min
rule 21: mixer speed above 600 rpm forbids fiber
rule 40: heating between 550 °C and 600 °C limits ramp rate to 2 °C/min
rule 41: cooling between 1100 °C and 1300 °C limits ramp rate to 3 °C/min
