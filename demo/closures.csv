site,bars,first,last
North Meadow,mowing,2027-03-20,2027-04-15
North Meadow,mowing,2027-04-10,2027-05-09
Mill Pond,all,2027-04-01,2027-04-30
Mill Pond,all,2027-05-01,2027-05-20
