leg 1: 609 m measured, 0 m unobserved in 0.0 s
leg 2: 0 m measured, 0 m unobserved in 0.0 s
leg 3: 399 m measured, 402 m unobserved in 40.0 s
total: 1008 m measured, 402 m unobserved in 40.0 s
readings: 58 moving, 40 stationary, 4 rejected
leg 1 pay: underpaid, 609 m supported, at least 548 m, 48 m short, 0.0 s poor, 8.0 s sparse
leg 2 pay: fair, 0 m supported, at least 0 m, 0 m short, 0.0 s poor, 0.0 s sparse
leg 3 pay: unsure, 800 m supported, at least 730 m, 0 m short, 0.0 s poor, 0.0 s sparse
total pay: 48 m short, 0.0 s poor, 8.0 s sparse
in doubt: sparse from 38000 to 46000 ms
in doubt: unobserved from 164000 to 204000 ms
