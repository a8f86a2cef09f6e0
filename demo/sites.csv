site
North Meadow
Mill Pond
