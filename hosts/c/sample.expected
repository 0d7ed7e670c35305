leg 1: 609 m measured, 0 m unobserved in 0.0 s
leg 2: 0 m measured, 0 m unobserved in 0.0 s
leg 3: 399 m measured, 402 m unobserved in 40.0 s
total: 1008 m measured, 402 m unobserved in 40.0 s
readings: 58 moving, 40 stationary, 4 rejected
