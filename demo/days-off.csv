first,last
2027-03-26,2027-03-28
2027-05-10,2027-05-14
