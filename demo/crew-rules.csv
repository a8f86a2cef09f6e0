site,task,work,repeat,interval,first,season,work_days,min_gap
North Meadow,Path edges,mowing,fixed,2 weeks,2027-03-01,03-01..10-31,Mon..Fri,10
North Meadow,Fences,inspection,fixed,1 month,2027-03-15,all year,Mon..Wed Fri,
Mill Pond,Banks,mowing,after_done,3 weeks,2027-03-01,03-01..09-30,Sat..Mon,
Mill Pond,Sluice,inspection,after_done,1 year,2026-04-20,04-01..05-15,,
