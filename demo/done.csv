site,task,date
Mill Pond,Sluice,2026-04-20
North Meadow,Path edges,2027-03-01
Mill Pond,Banks,2027-03-04
