leg 1: 90 m measured, 0 m unobserved in 1.0 s
total: 90 m measured, 0 m unobserved in 1.0 s
readings: 3 moving, 0 stationary, 0 rejected
leg 1 pay: unchecked, 0 m supported, at least 0 m, 0 m short, 1.0 s poor, 8.0 s sparse
total pay: 0 m short, 1.0 s poor, 8.0 s sparse
in doubt: poor from 0 to 1000 ms
in doubt: sparse from 1000 to 9000 ms
in doubt: unobserved from 9000 to 10000 ms
