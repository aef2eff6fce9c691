trip,first,last
feb,2027-02-01,2027-02-20
july,2027-07-05,2027-07-30
freeze-up,2027-11-20,2027-12-20
