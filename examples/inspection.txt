# A made-up permit, with a protected patch in its northeast corner and a stream across it.
permit UFA-12 -0.52,11.50 -0.52,11.52 -0.50,11.52 -0.50,11.50
protected Moabi-grove -0.508,11.516 -0.508,11.520 -0.500,11.520 -0.500,11.516
stream Mbiné 30 -0.52,11.511 -0.51,11.513 -0.50,11.512

fix 2027-01-07T08:00:00Z -0.5100,11.5110 5
fix 2027-01-07T08:05:00Z -0.5090,11.5140 5
fix 2027-01-07T08:06:00Z -0.4100,11.5150 5
fix 2027-01-07T08:10:00Z -0.5070,11.5170 8
fix 2027-01-07T08:15:00Z -0.5090,11.5190 8
fix 2027-01-07T08:20:00Z -0.5100,11.5220 12
end
